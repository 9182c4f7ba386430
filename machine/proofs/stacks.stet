// Proves that stacks of sites and waiting conversations correspond, and that a stack holds just the
// variables that its conversation needs.

part of layout

pub spec fn Layout.can_wait(self, program: Program, state: State) -> Bool {
  @liveness.can_wait(program, @is_reachable, state)
}

pub spec fn Layout.can_run(self, program: Program, state: State) -> Bool {
  state.fits(program) and @liveness.can_be_at(program, @is_reachable, state.at, state.calls)
}

// Whether a token at the end of this route has a digit for the slot.
pub spec fn Layout.holds(self, route: [Position], slot: Int) -> Bool {
  @holds_global(route, slot) or @holds_local(route, slot)
}

pub spec fn Layout.holds_global(self, route: [Position], slot: Int) -> Bool {
  last = route.last() else return false
  site = @site_at(last)
  site.reads.has(slot)
    or (not site.overwrites.has(slot) and @holds_global(route[..route.size - 1], slot))
}

spec fn Layout.holds_local(self, route: [Position], slot: Int) -> Bool {
  last = route.last() else return false
  site = @site_at(last)
  is_in(site.locals, slot) or @holds_local(route[..route.size - 1], slot)
}

spec fn Layout.addresses(self, route: [Position]) -> [Address] {
  claim result.size == route.size

  last = route.last() else return []
  site = @site_at(last)
  @addresses(route[..route.size - 1]) + [site.address]
}

// The conversation that's waiting at these sites.
pub spec fn Layout.state_at(self, stack: [Position], values: [Int]) -> State {
  last = stack.last() else return State { at: 0, calls: [], values }
  site = @site_at(last)
  State { at: site.address, calls: @addresses(stack[..stack.size - 1]), values }
}

pub proof fn site_is_described(layout: Layout, program: Program, position: Position) {
  require layout.describes(program) and layout.has(position)

  spec site = layout.site_at(position)
  claim site.describes(program, layout.liveness, position.group)
    and layout.can_wait_at(program, site.address)
  claim layout.position_at(site.address) == position
  claim program.can_pack(site.locals)
  claim if site.callee is some(callee) {
    callee < position.group and layout.groups[callee].size > 0
  }
}

pub proof fn held_global_is_global(layout: Layout, program: Program, route: [Position], slot: Int) {
  require layout.describes(program) and layout.is_route(route)

  claim if layout.holds_global(route, slot) { 0 <= slot < program.global_count }
  claim if layout.holds_local(route, slot) { slot >= program.global_count }

  if route.last() is some(last) {
    held_global_is_global(layout, program, route[..route.size - 1], slot)
  }
}

// A site that can return has a caller, which is at a site too.
proof fn caller_is_at_a_site(layout: Layout, program: Program, address: Int, calls: [Address]) {
  require layout.describes(program) and layout.can_wait_at(program, address)
  require layout.liveness.can_be_at(
    program,
    layout.is_reachable,
    program.resumes_at(address),
    calls,
  )

  spec position = layout.position_at(address)
  claim layout.positions[address] == position
    and layout.has(position)
    and layout.site_at(position).address == address
  claim if position.group != layout.groups.size - 1 {
    calls.last() is some(call)
      and layout.can_wait_at(program, call)
      and layout.site_at(layout.position_at(call)).callee == position.group
      and layout.liveness.can_be_at(
        program,
        layout.is_reachable,
        program.resumes_at(call),
        calls[..calls.size - 1],
      )
  }

  site_is_described(layout, program, position)
  code.routine_has(program, program.routine_of(address), program.resumes_at(address))
  if position.group != layout.groups.size - 1 and calls.last() is some(call) {
    site_is_described(layout, program, layout.position_at(call))
  }
}

proof fn calls_make_a_route(layout: Layout, program: Program, address: Int, calls: [Address]) {
  require layout.describes(program) and layout.can_wait_at(program, address)
  require layout.liveness.can_be_at(
    program,
    layout.is_reachable,
    program.resumes_at(address),
    calls,
  )

  spec route = layout.stack_at(address, calls)
  spec at = program.resumes_at(address)
  claim layout.is_route(route) and layout.has_sites_for(address, calls)
  claim layout.liveness.return_alike(program, at, calls, layout.addresses(route[..route.size - 1]))
  claim every slot: Int {
    layout.holds(route, slot) == layout.liveness.needs(program, at, calls, slot)
  }

  position = layout.position_at(address)
  caller_is_at_a_site(layout, program, address, calls)
  if position.group != layout.groups.size - 1 and calls.last() is some(call) {
    outer = layout.stack_at(call, calls[..calls.size - 1])
    calls_make_a_route(layout, program, call, calls[..calls.size - 1])
    prove every slot: Int {
      layout.holds(route, slot) == layout.liveness.needs(program, at, calls, slot)
    } by {
      held_global_is_global(layout, program, outer, slot)
    }
  }
}

// A waiting conversation is at a stack, which holds a variable just when it can be read again.
pub proof fn waits_at_a_stack(layout: Layout, program: Program, state: State) {
  require layout.describes(program) and layout.can_wait(program, state)

  spec stack = layout.stack_at(state.at, state.calls)
  spec at = program.resumes_at(state.at)
  spec kept = layout.state_at(stack, state.values)
  claim layout.is_stack(stack)
    and kept.at == state.at
    and layout.has_sites_for(state.at, state.calls)
  claim layout.liveness.return_alike(program, at, state.calls, kept.calls)
  claim every slot: Int {
    layout.holds(stack, slot) == layout.liveness.needs(program, at, state.calls, slot)
  }

  calls_make_a_route(layout, program, state.at, state.calls)
}

// Any stack is one that a conversation can go on from, even if its token was forged.
pub proof fn stack_can_wait(layout: Layout, program: Program, stack: [Position], values: [Int]) {
  require layout.describes(program) and layout.is_stack(stack) and program.allows(values)

  claim layout.can_wait(program, layout.state_at(stack, values))

  site_is_described(layout, program, stack[stack.size - 1])
  route_can_return(layout, program, stack)
}

proof fn route_can_return(layout: Layout, program: Program, route: [Position]) {
  require layout.describes(program) and layout.is_route(route) and route.size > 0

  spec address = layout.site_at(route[route.size - 1]).address
  spec outer = route[..route.size - 1]

  require layout.is_reachable.get(program.resumes_at(address)) == true

  claim layout.liveness.can_be_at(
    program,
    layout.is_reachable,
    program.resumes_at(address),
    layout.addresses(outer),
  )

  site_is_described(layout, program, route[route.size - 1])
  if outer.last() is some(caller) {
    site_is_described(layout, program, caller)
    liveness.can_return_to(
      layout.liveness,
      program,
      layout.is_reachable,
      program.resumes_at(address),
      layout.site_at(caller).address,
    )
    route_can_return(layout, program, outer)
  }
}

// There's no recursion, so a route has at most one site for each routine.
pub proof fn route_is_short(layout: Layout, program: Program, route: [Position]) {
  require layout.describes(program) and layout.is_route(route)

  claim route.size + (layout.group_after(route) else -1) < layout.groups.size

  if route.last() is some(last) { route_is_short(layout, program, route[..route.size - 1]) }
}

pub proof fn route_has(layout: Layout, route: [Position], at: Int) {
  require layout.is_route(route) and 0 <= at < route.size

  claim layout.has(route[at])

  if at < route.size - 1 { route_has(layout, route[..route.size - 1], at) }
}
