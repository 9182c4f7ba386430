// Proves that a conversation only gets to reachable addresses, and never returns without a caller.

part of liveness

pub spec fn Liveness.covers_all_paths(self, program: Program, is_reachable: [Bool]) -> Bool {
  is_reachable.size == program.code.size
    and is_reachable.get(meaning.start(program).at) == true
    and every at in 0..is_reachable.size {
      if is_reachable[at] {
        @returns_through_entry(program, at) and every next: Int {
          if @leads(program, at, next) { is_reachable.get(next) == true }
        }
      }
    }
}

// Whether it has no address that could be left out, and still cover all the paths.
pub spec fn Liveness.covers_only_paths(self, program: Program, is_reachable: [Bool]) -> Bool {
  opaque

  every other: List<Bool> {
    if @covers_all_paths(program, other) {
      every at in 0..is_reachable.size {
        if is_reachable[at] { other.get(at) == true }
      }
    }
  }
}

// A call leads into its routine, and on past it if that can return.
spec fn Liveness.leads(self, program: Program, at: Int, next: Int) -> Bool {
  instruction = program.code.get(at) else return false
  if instruction is :call(routine, after) {
    return program.routines.get(routine)?.entry == next
      or (next == after and @summary(routine).can_return())
  }

  any successor in instruction.successors() { successor == next }
}

// If a routine can return from here, then it can return from its entry.
spec fn Liveness.returns_through_entry(self, program: Program, at: Int) -> Bool {
  0 <= at < program.code.size
    and if @outlook(at).can_return() { @summary(program.routine_of(at)).can_return() }
}

spec fn is_found(is_reachable: [Bool], pending: [Address], at: Int) -> Bool {
  is_reachable.get(at) == true or is_in(pending, at)
}

spec fn is_in(addresses: [Address], at: Int) -> Bool {
  any address in addresses { address == at }
}

proof fn leads_return_through_entry(liveness: Liveness, program: Program, at: Int) {
  require program.is_well_formed()
    and liveness.is_safe(program)
    and liveness.returns_through_entry(program, at)

  claim every next: Int {
    if liveness.leads(program, at, next) { liveness.returns_through_entry(program, next) }
  }

  code.instruction_is_valid(program, at)
  prove liveness.is_safe_at(program, at)
}

// Whether `at` is reachable, and each routine that can return from there has a call to return to.
pub spec fn Liveness.can_be_at(
  self,
  program: Program,
  is_reachable: [Bool],
  at: Int,
  calls: [Address],
) -> Bool {
  if is_reachable.get(at) != true { return false }
  if not @outlook(at).can_return() { return true }
  call = calls.last() else return false
  some(:call(routine, next)) = program.code.get(call) else return false
  routine == program.routine_of(at)
    and is_reachable.get(call) == true
    and @can_be_at(program, is_reachable, next, calls[..calls.size - 1])
}

// The same, for a conversation that has shown a prompt.
pub spec fn Liveness.can_wait(self, program: Program, is_reachable: [Bool], state: State) -> Bool {
  state.fits(program)
    and program.code[state.at] is :prompt(_)
    and is_reachable.get(state.at) == true
    and @can_be_at(program, is_reachable, program.resumes_at(state.at), state.calls)
}

pub proof fn never_stuck(
  liveness: Liveness,
  program: Program,
  is_reachable: [Bool],
  max_work: Int,
  state: State,
  work: Int,
  used: Int,
  screen: [u8],
) {
  require program.is_well_formed()
    and liveness.is_safe(program)
    and liveness.covers_all_paths(program, is_reachable)
  require state.fits(program) and liveness.can_be_at(program, is_reachable, state.at, state.calls)
  decreases (max(max_work - work, 0), state.at)

  spec ending = meaning.outcome(program, max_work, state, work, used, screen).ending
  claim ending is not :stuck
  claim if ending is :waiting(last) { liveness.can_wait(program, is_reachable, last) }

  can_step(liveness, program, is_reachable, state)
  cost = meaning.cost(program, state)
  if meaning.needless_break(program, state, used) is some(Break { room, next, .. }) {
    can_go_on(liveness, program, is_reachable, state.at, next, state.calls)
    passed = State { ..state, at: next }
    never_stuck(liveness, program, is_reachable, max_work, passed, work, used + room, screen)
  } else if work + cost <= max_work and meaning.step(program, state) is :moved(next) {
    never_stuck(
      liveness,
      program,
      is_reachable,
      max_work,
      next,
      work + cost,
      used,
      screen + meaning.shown(program, state),
    )
  }
}

proof fn can_step(liveness: Liveness, program: Program, is_reachable: [Bool], state: State) {
  require program.is_well_formed()
    and liveness.is_safe(program)
    and liveness.covers_all_paths(program, is_reachable)
  require state.fits(program) and liveness.can_be_at(program, is_reachable, state.at, state.calls)

  claim match meaning.step(program, state) {
    :moved(next) =>
      next.fits(program) and liveness.can_be_at(program, is_reachable, next.at, next.calls)
    :ended(:waiting(last)) => liveness.can_wait(program, is_reachable, last)
    :ended(ending) => ending is not :stuck
  }

  meaning.step_fits(program, state)
  match program.code[state.at] {
    :call(routine, next) => {
      entry = program.routines[routine].entry
      prove liveness.leads(program, state.at, entry)
      if liveness.outlook(entry).can_return() {
        can_go_on(liveness, program, is_reachable, state.at, next, state.calls)
      }
    }
    :leave => {}
    else => if meaning.step(program, state) is :moved(next) {
      can_go_on(liveness, program, is_reachable, state.at, next.at, state.calls)
    }
  }
}

pub proof fn can_answer(
  liveness: Liveness,
  program: Program,
  is_reachable: [Bool],
  state: State,
  reply: [u8],
) {
  require program.is_well_formed()
    and liveness.is_safe(program)
    and liveness.covers_all_paths(program, is_reachable)
  require liveness.can_wait(program, is_reachable, state)
  decreases state.at

  claim if meaning.answered(program, state, reply) is some(next) {
    next.fits(program) and liveness.can_be_at(program, is_reachable, next.at, next.calls)
  }

  if program.code[state.at] is :prompt(Prompt { expects: :page(next_page, last_page), .. }) {
    can_go_on(liveness, program, is_reachable, state.at, next_page, state.calls)
    can_go_on(liveness, program, is_reachable, state.at, last_page, state.calls)
    can_answer(liveness, program, is_reachable, State { ..state, at: last_page }, reply)
  } else if meaning.answered(program, state, reply) is some(next)
      and program.resumes_at(state.at) == state.at
      and next.at != state.at {
    can_go_on(liveness, program, is_reachable, state.at, next.at, state.calls)
  }
}

proof fn can_go_on(
  liveness: Liveness,
  program: Program,
  is_reachable: [Bool],
  at: Int,
  next: Int,
  calls: [Address],
) {
  require program.is_well_formed()
    and liveness.is_safe(program)
    and liveness.covers_all_paths(program, is_reachable)
  require program.is_valid_at(at) and liveness.can_be_at(program, is_reachable, at, calls)
  require any successor in program.code[at].successors() { successor == next }
  require if program.code[at] is :call(routine, _) { liveness.summary(routine).can_return() }

  claim liveness.can_be_at(program, is_reachable, next, calls)
}

// If a routine can return from a reachable address, then a reachable call of it can be returned to.
pub proof fn can_return_to(
  liveness: Liveness,
  program: Program,
  is_reachable: [Bool],
  at: Int,
  call: Int,
) {
  require program.is_well_formed()
    and liveness.is_safe(program)
    and liveness.covers_all_paths(program, is_reachable)
  require is_reachable.get(at) == true
    and is_reachable.get(call) == true
    and liveness.outlook(at).can_return()
  require program.code[call] is :call(routine, _) and routine == program.routine_of(at)

  claim is_reachable.get(program.resumes_at(call)) == true

  prove liveness.leads(program, call, program.resumes_at(call))
}

pub proof fn waits_like_itself(
  liveness: Liveness,
  program: Program,
  is_reachable: [Bool],
  state: State,
) {
  require liveness.can_wait(program, is_reachable, state)

  claim liveness.wait_alike(program, state, state)

  returns_like_itself(liveness, program, is_reachable, program.resumes_at(state.at), state.calls)
}

proof fn returns_like_itself(
  liveness: Liveness,
  program: Program,
  is_reachable: [Bool],
  at: Int,
  calls: [Address],
) {
  require liveness.can_be_at(program, is_reachable, at, calls)

  claim liveness.return_alike(program, at, calls, calls)

  if liveness.outlook(at).can_return() and calls.last() is some(call) {
    returns_like_itself(
      liveness,
      program,
      is_reachable,
      program.resumes_at(call),
      calls[..calls.size - 1],
    )
  }
}
