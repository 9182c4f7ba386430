// Proves that unpacking undoes packing.

part of layout

// The prompt, the return points and each value that's still needed come back as they were.
pub proof fn unpacking_undoes_packing(layout: Layout, program: Program, state: State) {
  require layout.describes(program) and layout.can_wait(program, state)

  spec stack = layout.stack_at(state.at, state.calls)
  claim layout.state_in(program, layout.number_for(program, stack, state.values)) is some(unpacked)
    and layout.liveness.wait_alike(program, state, unpacked)

  waits_at_a_stack(layout, program, state)
  globals = layout.globals_below(stack, program.global_count)
  globals_below_are_held(layout, stack, program.global_count)
  locals = layout.locals_only(program, stack, state.values)
  values_come_back(program, 0, globals, state.values, locals)
  frames_come_back(
    layout,
    program,
    with_values(program, 0, globals, state.values),
    stack,
    state.values,
  )
  prove every slot: Int { is_in(globals, slot) == layout.holds_global(stack, slot) } by {
    held_global_is_global(layout, program, stack, slot)
  }
}

// The values of the locals that this route holds, with every other variable at its lowest.
spec fn Layout.locals_only(self, program: Program, route: [Position], values: [Int]) -> [Int] {
  require program.has_valid_ranges() and program.allows(values)

  claim program.allows(result)
  claim every slot, value in result {
    value == if @holds_local(route, slot) { values[slot] } else { program.variables[slot].low }
  }

  range_list(0, values.size)
    .map(slot => if @holds_local(route, slot) { values[slot] } else { program.variables[slot].low })
}

proof fn frames_come_back(
  layout: Layout,
  program: Program,
  high: Int,
  route: [Position],
  values: [Int],
) {
  require layout.describes(program)
    and layout.is_route(route)
    and program.allows(values)
    and high >= 0

  spec reading = Reading { rest: high, values: layout.locals_only(program, route, values) }
  claim layout.state_in(program, layout.with_frames(program, high, route, values))
    == match layout.group_after(route) {
      some(group) => layout.read_from(program, route, group, reading)
      none => layout.read_globals(program, route, reading)
    }

  if route.last() is some(last) {
    (outer, site, choices) =
      (route[..route.size - 1], layout.site_at(last), layout.choices_at(last))
    site_is_described(layout, program, last)
    outer_values = layout.locals_only(program, outer, values)
    values_come_back(program, high, site.locals, values, outer_values)
    middle = with_values(program, high, site.locals, values)
    frames_come_back(layout, program, middle * choices + last.index, outer, values)
    prove Reading { rest: middle, values: outer_values }.past(program, site.locals).values
      == reading.values
  } else {
    prove reading.values == meaning.start(program).values
  }
}

proof fn values_come_back(
  program: Program,
  high: Int,
  slots: [Slot],
  values: [Int],
  others: [Int],
) {
  require program.can_pack(slots)
    and program.allows(values)
    and program.allows(others)
    and high >= 0

  spec number = with_values(program, high, slots, values)
  spec read = Reading { rest: number, values: others }.past(program, slots)
  claim number >= 0 and read.rest == high and read.values.size == values.size
  claim every slot, value in read.values {
    value == if is_in(slots, slot) { values[slot] } else { others[slot] }
  }

  if slots.last() is some(last) {
    (digit, size) = (values[last] - program.variables[last].low, program.range_size(last))
    values_come_back(program, high * size + digit, slots[..slots.size - 1], values, others)
  }
}

pub proof fn globals_below_are_held(layout: Layout, route: [Position], count: Size) {
  decreases count

  claim every slot: Int {
    is_in(layout.globals_below(route, count), slot)
      == (0 <= slot < count and layout.holds_global(route, slot))
  }

  if count > 0 { globals_below_are_held(layout, route, count - 1) }
}
