// Proves that code that keeps to a screen limit never shows a screen that's longer.

part of screen_limit

// Whether the screen has room for all that the instruction at `at` might add before the next break.
spec fn ScreenLimit.can_reach(self, program: Program, at: Int, used: Int, screen: [u8]) -> Bool {
  has_room_for_more = used + @counted_more_room() <= @max_width + 1
  match program.code.get(at) {
    some(:say(line, _)) =>
      is_within(screen, used - line.counted_width(program.variables) - 1) and has_room_for_more
    some(:prompt(asked)) if asked.expects is not :more(_) => {
      is_within(screen, @max_width + 1 - counted_prompt_room(asked, program.variables))
    }
    else => is_within(screen, used) and (used == 0 or has_room_for_more)
  }
}

// A new screen can start anywhere but between a line and its break.
pub proof fn new_screen_fits(program: Program, limit: ScreenLimit, max_work: Int, state: State) {
  require program.is_well_formed() and program.screen_limit == limit and keeps_to_its_limit(program)
  require state.fits(program) and program.code[state.at] is not :say(_, _)

  claim is_within(meaning.outcome(program, max_work, state, 0, 0, []).screen, limit.max_width + 1)

  outcome_fits(program, limit, max_work, state, 0, 0, [])
}

proof fn outcome_fits(
  program: Program,
  limit: ScreenLimit,
  max_work: Int,
  state: State,
  work: Int,
  used: Int,
  screen: [u8],
) {
  require program.is_well_formed() and program.screen_limit == limit and keeps_to_its_limit(program)
  require state.fits(program) and limit.can_reach(program, state.at, used, screen)
  decreases (max(max_work - work, 0), state.at)

  claim is_within(
    meaning.outcome(program, max_work, state, work, used, screen).screen,
    limit.max_width + 1,
  )

  if meaning.needless_break(program, state, used) is some(Break { room, next, .. }) {
    outcome_fits(program, limit, max_work, State { ..state, at: next }, work, used + room, screen)
  } else {
    step_has_room(program, limit, state, used, screen)
    meaning.step_fits(program, state)
    done = work + meaning.cost(program, state)
    if done <= max_work and meaning.step(program, state) is :moved(next) {
      outcome_fits(
        program,
        limit,
        max_work,
        next,
        done,
        used,
        screen + meaning.shown(program, state),
      )
    }
  }
}

proof fn step_has_room(
  program: Program,
  limit: ScreenLimit,
  state: State,
  used: Int,
  screen: [u8],
) {
  require program.screen_limit == limit and keeps_to_its_limit(program)
  require state.fits(program) and limit.can_reach(program, state.at, used, screen)
  require meaning.needless_break(program, state, used) is none

  spec longer = screen + meaning.shown(program, state)
  claim is_within(longer, limit.max_width + 1)
  claim if meaning.step(program, state) is :moved(next) {
    limit.can_reach(program, next.at, used, longer)
  }

  match program.code[state.at] {
    :say(line, _) => {
      template.is_never_wider(line, program.variables, state.values)
      line_break_counts_once(line.shown(state.values))
    }
    :prompt(asked) => rooms.prompt_has_room(asked, program.variables, state.values)
    else => plain_bytes_count_once([])
  }

  // The screen grows by just what's added, and the next instruction can't add a line unchecked.
  counts_add(screen, meaning.shown(program, state))
  prove if meaning.step(program, state) is :moved(next) { can_follow_lines(program.code, next.at) }
}

// An answer leads to where a screen can start, and any other reply leaves room for the retry line.
pub proof fn reply_has_room(program: Program, limit: ScreenLimit, state: State, reply: [u8]) {
  require program.is_well_formed() and program.screen_limit == limit and keeps_to_its_limit(program)
  require state.fits(program) and program.code[state.at] is :prompt(_)

  claim match meaning.answered(program, state, reply) {
    some(next) => program.code.get(next.at) is not some(:say(_, _))
    none =>
      is_within(meaning.shown(program, state), limit.max_width + 1 - limit.counted_retry_room())
  }

  prove limit.allows(program.code[state.at], program.code, program.variables)

  if program.code[state.at] is :prompt(asked) {
    rooms.prompt_has_room(asked, program.variables, state.values)
    if asked.expects is :page(_, last_page) {
      prove limit.allows(program.code[last_page], program.code, program.variables)
    }
  }
}
