// Packs a waiting conversation into one mixed-radix number, and unpacks it.
//
// A *site* is a place where a routine can be waiting: at a prompt, or in a call that leads to one.
// The number has these digits, lowest first, so that each one's radix follows from those before it:
//
//   for each frame of the stack, outermost first:
//     its site, out of those that the frame could be at
//     each of its locals that can still be read, out of the local's range
//   each global that can still be read, given all those sites
//
// A site from which its routine can never return is a *base*. The frames outside it can't matter
// again, so the packed stack starts there. All of main's sites are bases.

import bitset { BitSet }
import ../failures { TooHardToMeasure }
import ../steps { Variable }
import ../tokens/radix { Number, Packed, Radix, Writer, bit_width_of }
import ./budget { Budget }
import ./code { Address, Program, Slot }
import ./liveness { Liveness }
import ./meaning { State }
import ./run { Conversation }

part proofs/sites, proofs/stacks, proofs/digits, proofs/round_trip

pub data Site {
  address: Address,

  // The routine that's called here, or none for a prompt.
  callee: Size?,
  locals: List<Slot>,

  // The globals that the rest of this routine can read, and those that it writes if it returns.
  reads: BitSet,
  overwrites: BitSet,
}

// Where a site is in `Layout.groups`. The index is the site's digit.
pub data Position { group: Size, index: Size }

pub type Layout {
  // For each subroutine, its sites that can return. Main's group, the last, has all the bases.
  pub readonly groups: List<List<Site>>,

  // For each address, the site that's there.
  positions: List<Position?>,

  // What it was worked out from.
  pub readonly liveness: ProofOnly<Liveness>,
  pub readonly is_reachable: ProofOnly<List<Bool>>,
}

pub fn Layout.new(program: Program, edit budget: Budget) -> Layout fails TooHardToMeasure {
  proved require program.is_well_formed()

  claim if succeeds { result.describes(program) }

  liveness = Liveness(program, edit budget)
  is_reachable = liveness.find_reachable(program)
  var layout = Layout {
    groups: List.filled(program.routines.size, []),
    positions: List.filled(program.code.size, none),
    liveness: proof_only(liveness),
    is_reachable: proof_only(is_reachable),
  }

  for number, routine in program.routines {
    invariant layout.describes_up_to(
      program,
      if number == 0 { 0 } else { program.routines[number - 1].end },
    )

    for address in routine.first..routine.end {
      invariant layout.describes_up_to(program, address)

      proof code.routine_has(program, number, address)
      if not is_reachable[address] { continue }
      callee: Size? = match program.code[address] {
        :prompt(_) => none
        :call(called, _) if not layout.groups[called].is_empty() => called
        else => continue
      }

      outlook = liveness.on_resuming(program, address)
      budget.pay_for_site(outlook.reads.count(), address, program)
      group = if outlook.can_return() { number } else { layout.bases() }
      spec before = layout
      layout.positions[address] = Position { group, index: layout.groups[group].size }
      layout.groups[group].push(Site {
        address,
        callee,
        locals: program.locals_in(outlook.reads),
        reads: program.globals_in(outlook.reads),
        overwrites: outlook.overwrites else BitSet.new(),
      })

      proof site_is_added(before, layout, program, group, address)
    }
  }

  layout
}

// The group that has the bases.
pub fn Layout.bases(self) -> Size { @groups.size - 1 }

pub fn Layout.site(self, position: Position) -> read Site {
  @groups[position.group][position.index]
}

pub fn Layout.radix_of(self, position: Position) -> Radix { Radix(@groups[position.group].size) }

// Changes the globals that are needed after this site's routine returns into those needed here.
pub fn Site.update_needed(self, edit globals: BitSet) {
  globals.remove_all(@overwrites)
  globals.add_all(@reads)
}

// The sites that a waiting conversation is at, from its innermost base to its prompt.
pub fn Layout.stack_of(self, conversation: Conversation) -> List<Position> {
  proved require @groups.size > 0 and @has_sites_for(conversation.at, conversation.calls)

  claim never panics
  claim result == @stack_at(conversation.at, conversation.calls)

  var stack = [@position_of(conversation.at)].list()
  for at, call in reverse conversation.calls {
    invariant @has_callers(stack[stack.size - 1], conversation.calls[..at])
    invariant @stack_to(stack[stack.size - 1], conversation.calls[..at])
        + stack[..stack.size - 1].reversed()
      == @stack_at(conversation.at, conversation.calls)

    if stack[stack.size - 1].group == @bases() { break }
    stack.push(@position_of(call))
  }

  stack.reverse()
  stack
}

fn Layout.position_of(self, address: Address) -> Position {
  @positions[address] else panic("a conversation only waits at sites")
}

pub fn Layout.globals_needed(self, stack: [Position]) -> List<Slot> {
  proved require @is_route(stack)

  claim never panics
  claim @lists_globals(stack, result)

  var globals = BitSet.new()
  for at, position in stack {
    invariant every slot: Int { globals.has(slot) == @holds_global(stack[..at], slot) }

    @site(position).update_needed(edit globals)
  }

  globals.list()
}

// The digits are pushed highest first, which is the reverse of how `unpack` takes them.
pub fn Layout.pack(self, program: Program, conversation: Conversation) -> Packed {
  proved require @describes(program) and @can_wait(program, conversation.state())

  spec sites = @stack_at(conversation.at, conversation.calls)
  spec count = @count_at(program, sites)
  claim result.number.value() == @number_for(program, sites, conversation.values) < count
  claim result.bits == bit_width_of(count - 1)

  proof waits_at_a_stack(self, program, conversation.state())
  stack = @stack_of(conversation)
  globals = @globals_needed(stack)
  proof globals_are_listed(self, program, stack, globals)
  var writer = Writer.new()
  push_values(edit writer, globals, program, conversation.values)
  for at, position in reverse stack {
    invariant @is_route(stack[..at])
    invariant @with_frames(program, writer.value(), stack[..at], conversation.values)
      == @number_for(program, stack, conversation.values)
    invariant writer.count() * @frame_count(program, stack[..at]) == count

    proof site_is_described(self, program, position)
    push_values(edit writer, @site(position).locals, program, conversation.values)
    writer.push(u64(position.index), @radix_of(position))
  }

  writer.finish()
}

// Returns none if the script has no prompts, or the number has digits left over. Any other number
// is a stack that the script can run from, with each variable in its range.
pub fn Layout.unpack(self, program: Program, take packed: Number) -> Conversation? {
  proved require @describes(program)

  spec meant = @state_in(program, (old packed).value())
  claim match meant {
    some(state) => result is some(unpacked) and unpacked.state() == state
    none => result is none
  }

  claim if result is some(unpacked) { @can_wait(program, unpacked.state()) } by {
    any_number_can_wait(self, program, (old packed).value())
  }

  var number = take packed, conversation = Conversation.new(program), globals = BitSet.new()
  var group = @bases()
  spec var route: [Position] = []
  loop {
    invariant @is_route(route) and @group_after(route) == group and group < @groups.size
    invariant conversation.calls == @addresses(route) and program.allows(conversation.values)
    invariant every slot: Int { globals.has(slot) == @holds_global(route, slot) }
    invariant @read_from(program, route, group, Reading {
      rest: number.value(),
      values: conversation.values,
    }) == meant

    decreases group

    index = number.pop(try Radix.of(@groups[group].size))
    site = @groups[group][index]
    proof site_is_described(self, program, Position { group, index: Int(index) })
    spec outer = route
    spec route = route + [Position { group, index: Int(index) }]
    prove route[..outer.size] == outer
    pop_values(edit number, site.locals, program, edit conversation.values)
    site.update_needed(edit globals)
    conversation.at = site.address
    group = site.callee else break
    conversation.calls.push(site.address)
  }

  slots = globals.list()
  proof globals_are_listed(self, program, route, slots)
  pop_values(edit number, slots, program, edit conversation.values)
  if number.is_zero() { conversation } else { none }
}

fn push_values(edit writer: Writer, slots: [Slot], program: Program, values: [Int]) {
  proved require program.can_pack(slots) and program.allows(values)

  claim writer.value() == with_values(program, (old writer).value(), slots, values)
  claim writer.count() == (old writer).count() * program.combinations(slots)

  for at, slot in reverse slots {
    invariant with_values(program, writer.value(), slots[..at], values)
      == with_values(program, (old writer).value(), slots, values)
    invariant writer.count() * program.combinations(slots[..at])
      == (old writer).count() * program.combinations(slots)

    writer.push(digit_for(values[slot], program.variables[slot]), program.radix_of(slot))
  }
}

fn pop_values(edit number: Number, slots: [Slot], program: Program, edit values: [Int]) {
  proved require program.can_pack(slots) and program.allows(values)

  spec start = Reading { rest: (old number).value(), values: old values }
  claim program.allows(values)
  claim Reading { rest: number.value(), values } == start.past(program, slots)

  for at, slot in slots {
    invariant Reading { rest: number.value(), values } == start.past(program, slots[..at])

    values[slot] = value_for(number.pop(program.radix_of(slot)), program.variables[slot])
  }
}

// A range can have more values than the largest Int, so these two work modulo 2^64.
fn digit_for(value: Int, variable: Variable) -> u64 {
  claim if variable.low <= value { result == value - variable.low }

  u64.wrap(value -% variable.low)
}

fn value_for(digit: u64, variable: Variable) -> Int {
  claim if digit <= variable.high - variable.low { result == variable.low + digit }

  variable.low +% Int.wrap(digit)
}
