// What a layout's sites say about a program, and which lists of them are stacks.

part of layout

pub spec fn Layout.describes(self, program: Program) -> Bool {
  @describes_up_to(program, program.code.size)
}

spec fn Layout.describes_up_to(self, program: Program, end: Int) -> Bool {
  program.is_well_formed()
    and @liveness.is_safe(program)
    and @liveness.is_least(program)
    and @liveness.covers_all_paths(program, @is_reachable)
    and @liveness.covers_only_paths(program, @is_reachable)
    and @groups.size == program.routines.size
    and @positions.size == program.code.size
    and 0 <= end <= program.code.size
    and (every group, sites in @groups {
      every index, site in sites {
        site.address < end
          and @positions[site.address] == Position { group, index }
          and site.describes(program, @liveness, group)
          and @can_wait_at(program, site.address)
      }
    })
    and every address in 0..end {
      if @can_wait_at(program, address) {
        @positions[address] is some(position)
          and @has(position)
          and @site_at(position).address == address
      }
    }
}

spec fn Layout.can_wait_at(self, program: Program, address: Int) -> Bool {
  @is_reachable.get(address) == true and match program.code.get(address) {
    some(:prompt(_)) => true
    some(:call(called, _)) => called < @groups.size and @groups[called].size > 0
    else => false
  }
}

spec fn Site.describes(self, program: Program, liveness: Liveness, group: Int) -> Bool {
  opaque

  outlook = liveness.outlook(program.resumes_at(@address))
  bases = program.routines.size - 1
  program.is_valid_at(@address)
    and (if outlook.can_return() {
      group == program.routine_of(@address) and group < bases
    } else {
      group == bases
    })
    and (if program.code[@address] is :call(called, _) {
      @callee == called and called < group
    } else {
      @callee is none
    })
    and program.can_pack(@locals)
    and (every at in 1..@locals.size { @locals[at - 1] < @locals[at] })
    and (every slot: Int {
      is_in(@locals, slot) == (slot >= program.global_count and outlook.reads.has(slot))
    })
    and (every slot: Int {
      @reads.has(slot) == (slot < program.global_count and outlook.reads.has(slot))
    })
    and every slot: Int {
      @overwrites.has(slot) == (outlook.can_return() and not outlook.keeps(slot))
    }
}

spec fn is_in(slots: [Slot], slot: Int) -> Bool {
  any each in slots { each == slot }
}

pub spec fn Layout.has(self, position: Position) -> Bool {
  position.group < @groups.size and position.index < @groups[position.group].size
}

pub spec fn Layout.site_at(self, position: Position) -> Site {
  if @has(position) { return @groups[position.group][position.index] }
  Site { address: 0, callee: none, locals: [], reads: BitSet.new(), overwrites: BitSet.new() }
}

// A route starts at a base, and each of its other sites is in the routine that the last one calls.
pub spec fn Layout.is_route(self, route: [Position]) -> Bool {
  last = route.last() else return true
  outer = route[..route.size - 1]
  @has(last) and @group_after(outer) == last.group and @is_route(outer)
}

pub spec fn Layout.group_after(self, route: [Position]) -> Int? {
  last = route.last() else return @groups.size - 1
  Int(try @site_at(last).callee)
}

// A stack is a route that ends at a prompt.
pub spec fn Layout.is_stack(self, stack: [Position]) -> Bool {
  @is_route(stack) and @group_after(stack) is none
}

pub spec fn Layout.stack_at(self, address: Int, calls: [Address]) -> [Position] {
  @stack_to(@position_at(address), calls)
}

spec fn Layout.stack_to(self, position: Position, calls: [Address]) -> [Position] {
  claim result.last() == position

  if position.group == @groups.size - 1 { return [position] }
  call = calls.last() else return [position]
  @stack_to(@position_at(call), calls[..calls.size - 1]) + [position]
}

// Whether there's a site at this address, and at each call from there out to a base.
pub spec fn Layout.has_sites_for(self, address: Int, calls: [Address]) -> Bool {
  some(some(position)) = @positions.get(address) else return false
  if position.group == @groups.size - 1 { return true }
  call = calls.last() else return true
  @has_sites_for(call, calls[..calls.size - 1])
}

spec fn Layout.has_callers(self, position: Position, calls: [Address]) -> Bool {
  @groups.size > 0
    and if position.group != @groups.size - 1 and calls.last() is some(call) {
      @has_sites_for(call, calls[..calls.size - 1])
    }
}

spec fn Layout.position_at(self, address: Int) -> Position {
  if @positions.get(address) is some(some(position)) {
    position
  } else {
    Position { group: 0, index: 0 }
  }
}

proof fn site_is_added(
  before: Layout,
  after: Layout,
  program: Program,
  group: Size,
  address: Address,
) {
  require before.describes_up_to(program, address)
    and address < program.code.size
    and before.can_wait_at(program, address)
  require identical(after.liveness, before.liveness) and after.is_reachable == before.is_reachable
  require after.groups.size == before.groups.size
    and group < before.groups.size
    and group >= program.routine_of(address)
  require every other in 0..before.groups.size {
    other == group or identical(after.groups[other], before.groups[other])
  }

  spec index = before.groups[group].size

  require after.groups[group].size == index + 1
    and identical(after.groups[group][..index], before.groups[group])
  require after.groups[group][index].address == address
    and after.groups[group][index].describes(program, before.liveness, group)
  require after.positions == before.positions.with_item_at(address, some(Position { group, index }))

  claim after.describes_up_to(program, address + 1)

  prove every earlier in 0..=address {
    after.can_wait_at(program, earlier) == before.can_wait_at(program, earlier)
  } by {
    code.instruction_is_valid(program, earlier)
  }
}
