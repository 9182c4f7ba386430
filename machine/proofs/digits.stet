// Which number stands for a stack and its values, and which of those a number stands for.

part of layout

// The globals that are held at the end of this route, out of the first `count`.
pub spec fn Layout.globals_below(self, route: [Position], count: Size) -> [Slot] {
  decreases count

  if count == 0 { return [] }
  lower = @globals_below(route, count - 1)
  if @holds_global(route, count - 1) { lower + [count - 1] } else { lower }
}

pub spec fn Layout.lists_globals(self, route: [Position], slots: [Slot]) -> Bool {
  (every at in 1..slots.size { slots[at - 1] < slots[at] })
    and every slot: Int { is_in(slots, slot) == @holds_global(route, slot) }
}

// How many numbers a token at the end of this route has room for.
pub spec fn Layout.count_at(self, program: Program, route: [Position]) -> Int {
  claim result >= 1

  program.combinations(@globals_below(route, program.global_count)) * @frame_count(program, route)
}

pub spec fn Layout.frame_count(self, program: Program, route: [Position]) -> Int {
  claim result >= 1

  last = route.last() else return 1
  @frame_count(program, route[..route.size - 1]) * @choices_at(last)
    * program.combinations(@site_at(last).locals)
}

pub spec fn Layout.choices_at(self, position: Position) -> Int {
  if @has(position) { @groups[position.group].size } else { 1 }
}

pub spec fn Layout.number_for(self, program: Program, stack: [Position], values: [Int]) -> Int {
  globals = with_values(program, 0, @globals_below(stack, program.global_count), values)
  @with_frames(program, globals, stack, values)
}

// These two put more digits below those of `high`.
spec fn Layout.with_frames(
  self,
  program: Program,
  high: Int,
  route: [Position],
  values: [Int],
) -> Int {
  last = route.last() else return high
  lower = with_values(program, high, @site_at(last).locals, values) * @choices_at(last) + last.index
  @with_frames(program, lower, route[..route.size - 1], values)
}

spec fn with_values(program: Program, high: Int, slots: [Slot], values: [Int]) -> Int {
  last = slots.last() else return high
  digit = (values.get(last) else 0) - (program.variables.get(last)?.low else 0)
  with_values(program, high * program.range_size(last) + digit, slots[..slots.size - 1], values)
}

// The digits that haven't been read yet, and the values so far.
spec data Reading { rest: Int, values: List<Int> }

spec fn Reading.past(self, program: Program, slots: [Slot]) -> Reading {
  last = slots.last() else return self
  Reading { rest, values } = @past(program, slots[..slots.size - 1])
  if last >= values.size or last >= program.variables.size { return self }
  size = program.range_size(last)
  Reading {
    rest: rest / size,
    values: values.with_item_at(last, program.variables[last].low + rest % size),
  }
}

pub spec fn Layout.state_in(self, program: Program, number: Int) -> State? {
  if @groups.size == 0 { return none }
  @read_from(program, [], @groups.size - 1, Reading {
    rest: number,
    values: meaning.start(program).values,
  })
}

spec fn Layout.read_from(
  self,
  program: Program,
  route: [Position],
  group: Int,
  reading: Reading,
) -> State? {
  decreases max(group, 0)

  if not 0 <= group < @groups.size or @groups[group].size == 0 or reading.rest < 0 { return none }
  choices = @groups[group].size
  position = Position { group, index: reading.rest % choices }
  (site, longer) = (@site_at(position), route + [position])
  later = Reading { ..reading, rest: reading.rest / choices }.past(program, site.locals)
  if site.callee is some(callee) {
    return if callee < group { @read_from(program, longer, callee, later) } else { none }
  }

  @read_globals(program, longer, later)
}

spec fn Layout.read_globals(self, program: Program, stack: [Position], reading: Reading) -> State? {
  last = reading.past(program, @globals_below(stack, program.global_count))
  if last.rest == 0 { @state_at(stack, last.values) } else { none }
}

pub proof fn globals_are_listed(
  layout: Layout,
  program: Program,
  route: [Position],
  slots: [Slot],
) {
  require layout.describes(program)
    and layout.is_route(route)
    and layout.lists_globals(route, slots)

  claim slots == layout.globals_below(route, program.global_count) and program.can_pack(slots)

  prove every slot in slots { slot < program.global_count } by {
    held_global_is_global(layout, program, route, slot)
  }

  only_one_order(layout, route, slots, program.global_count)
}

proof fn only_one_order(layout: Layout, route: [Position], slots: [Slot], count: Size) {
  require every at in 1..slots.size { slots[at - 1] < slots[at] }
  require every slot in slots { slot < count and layout.holds_global(route, slot) }
  require every slot in 0..count {
    if layout.holds_global(route, slot) { is_in(slots, slot) }
  }

  decreases count

  claim slots == layout.globals_below(route, count)

  if count > 0 {
    lower = if slots.last() == count - 1 { slots[..slots.size - 1] } else { slots }
    only_one_order(layout, route, lower, count - 1)
  }
}

// Any number that stands for a conversation stands for one that can go on, with its values in
// range.
pub proof fn any_number_can_wait(layout: Layout, program: Program, number: Int) {
  require layout.describes(program)

  claim if layout.state_in(program, number) is some(state) { layout.can_wait(program, state) }

  reads_a_stack(layout, program, [], layout.groups.size - 1, Reading {
    rest: number,
    values: meaning.start(program).values,
  })
}

proof fn reads_a_stack(
  layout: Layout,
  program: Program,
  route: [Position],
  group: Int,
  reading: Reading,
) {
  require layout.describes(program)
    and layout.is_route(route)
    and layout.group_after(route) == group
  require program.allows(reading.values) and 0 <= group < layout.groups.size
  decreases group

  claim if layout.read_from(program, route, group, reading) is some(state) {
    layout.can_wait(program, state)
  }

  choices = layout.groups[group].size
  if choices > 0 and reading.rest >= 0 {
    position = Position { group, index: reading.rest % choices }
    (site, longer) = (layout.site_at(position), route + [position])
    after_site = Reading { ..reading, rest: reading.rest / choices }
    reads_in_range(program, after_site, site.locals)
    later = after_site.past(program, site.locals)
    if site.callee is some(callee) {
      reads_a_stack(layout, program, longer, callee, later)
    } else {
      globals = layout.globals_below(longer, program.global_count)
      stack_can_wait(layout, program, longer, later.past(program, globals).values)
    }
  }
}

proof fn reads_in_range(program: Program, reading: Reading, slots: [Slot]) {
  require program.allows(reading.values) and reading.rest >= 0

  claim program.allows(reading.past(program, slots).values)
    and reading.past(program, slots).rest >= 0

  if slots.size > 0 { reads_in_range(program, reading, slots[..slots.size - 1]) }
}
