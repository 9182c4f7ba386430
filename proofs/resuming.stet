// What it means for resuming to be like never having paused. `start` and `resume` claim that their
// screens are those of the plain machine in machine/meaning.stet, whose state is never packed.

part of tinytalk

spec fn Script.first_outcome(self) -> Outcome { @outcome_from(meaning.start(@program)) }

spec fn Script.outcome_after(self, paused: State, reply: [u8]) -> Outcome {
  next = meaning.answered(@program, paused, reply) else return @retry_outcome(paused)
  @outcome_from(next)
}

spec fn Script.outcome_from(self, state: State) -> Outcome {
  meaning.outcome(@program, @options.max_work, state, 0, 0, [])
}

spec fn Script.retry_outcome(self, paused: State) -> Outcome {
  apology = if @options.retry_text.size == 0 { [] } else { @options.retry_text + "\n" }
  Outcome { screen: apology + meaning.shown(@program, paused), ending: :waiting(paused) }
}

spec fn Script.reports(self, fault: Fault, outcome: Outcome) -> Bool {
  is_reported_as(@program, outcome.ending, fault)
}

// Whether this screen has the outcome's lines, and a token for it just when it's waiting.
spec fn Script.shows(self, screen: Screen, outcome: Outcome) -> Bool {
  (screen.text + "\n" == outcome.screen or screen.text.size == outcome.screen.size == 0)
    and match outcome.ending {
      :waiting(paused) => screen.token is some(token) and @stands_for(token, paused)
      :finished => screen.token is none
      :faulted(_, _) | :stuck => false
    }
}

// Whether the token is good, and has all that still matters of this state.
spec fn Script.stands_for(self, token: [u8], paused: State) -> Bool {
  @state_in(token) is some(kept) and @layout.liveness.wait_alike(@program, kept, paused)
}

spec fn Script.state_in(self, token: [u8]) -> State? {
  if token.size > @token_limit { return none }
  @layout.state_in(@program, try tokens.number_in(token, @fingerprint))
}

// Whether any screen or fault that's right for one outcome is right for the other.
spec fn Script.is_alike(self, one: Outcome, other: Outcome) -> Bool {
  (every screen: Screen {
    if @shows(screen, one) { @shows(screen, other) }
  }) and (one.ending is :waiting(_) or one.ending == other.ending)
}

// What's kept in a token goes on like any conversation that the token stands for.
proof fn token_is_enough(script: Script, token: [u8], kept: State, reply: [u8]) {
  require script.state_in(token) == kept and script.layout.can_wait(script.program, kept)

  claim script.stands_for(token, kept)
  claim if meaning.answered(script.program, kept, reply) is some(next) {
    script.layout.can_run(script.program, next)
  }

  claim every paused: State {
    if script.stands_for(token, paused) {
      script.is_alike(script.outcome_after(kept, reply), script.outcome_after(paused, reply))
    }
  } by {
    pausing_changes_nothing(script, kept, paused, reply)
  }

  layout = script.layout
  liveness.waits_like_itself(layout.liveness, script.program, layout.is_reachable, kept)
  liveness.can_answer(layout.liveness, script.program, layout.is_reachable, kept, reply)
}

proof fn pausing_changes_nothing(script: Script, kept: State, paused: State, reply: [u8]) {
  spec program = script.program
  spec paths = script.layout.liveness

  require script.layout.can_wait(program, kept) and paths.wait_alike(program, kept, paused)

  spec one = script.outcome_after(kept, reply)
  spec other = script.outcome_after(paused, reply)
  claim script.is_alike(one, other)

  liveness.answers_agree(paths, program, kept, paused, reply)
  if meaning.answered(program, kept, reply) is some(a)
      and meaning.answered(program, paused, reply) is some(b) {
    liveness.outcomes_agree(paths, program, script.options.max_work, a, b, 0, 0, [])
  }

  prove every screen: Screen {
    if script.shows(screen, one) { script.shows(screen, other) }
  } by {
    if one.ending is :waiting(a)
        and other.ending is :waiting(b)
        and screen.token is some(token)
        and script.state_in(token) is some(next) {
      liveness.waiting_alike_is_transitive(paths, program, next, a, b)
    }
  }
}

proof fn ends_well(script: Script, state: State) {
  require script.layout.can_run(script.program, state)

  spec outcome = script.outcome_from(state)
  claim meaning.is_whole_lines(outcome.screen) and outcome.ending is not :stuck
  claim if outcome.ending is :waiting(paused) { script.layout.can_wait(script.program, paused) }

  (layout, max_work) = (script.layout, script.options.max_work)
  liveness.never_stuck(
    layout.liveness,
    script.program,
    layout.is_reachable,
    max_work,
    state,
    0,
    0,
    [],
  )
  meaning.shows_whole_lines(script.program, max_work, state, 0, 0, [])
}

proof fn number_is_enough(script: Script, paused: State, number: Int) {
  spec layout = script.layout
  spec program = script.program
  spec stack = layout.stack_at(paused.at, paused.calls)
  spec count = layout.count_at(program, stack)

  require layout.can_wait(program, paused)
  require number == layout.number_for(program, stack, paused.values) and number < count

  claim radix.bit_width_of(number) <= radix.bit_width_of(count - 1)
  claim layout.state_in(program, number) is some(kept)
    and layout.liveness.wait_alike(program, kept, paused)

  radix.bit_width_grows(number, count - 1)
  layouts.unpacking_undoes_packing(layout, program, paused)
  if layout.state_in(program, number) is some(kept) {
    liveness.waiting_alike_is_symmetric(layout.liveness, program, paused, kept)
  }
}
