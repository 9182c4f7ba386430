// Why no screen is longer than the screen limit.

part of tinytalk

spec fn Script.has_room_for(self, screen: Screen) -> Bool {
  if @options.screen_limit is some(limit) { width.counted_width(screen.text) <= limit }
}

// Whether the program was compiled to fit these options' screens.
spec fn is_fitted_to(options: Options, program: Program) -> Bool {
  opaque

  if options.screen_limit is some(max_width) {
    program.screen_limit is some(limit)
      and limit.max_width == max_width
      and limit.retry_text == options.retry_text
      and screen_limit.keeps_to_its_limit(program)
  }
}

// Whether any screen that's right for this outcome is within the limit.
spec fn Script.has_room_to_show(self, outcome: Outcome) -> Bool {
  every screen: Screen {
    if @shows(screen, outcome) { @has_room_for(screen) }
  }
}

proof fn first_screen_fits(script: Script) {
  claim script.has_room_to_show(script.first_outcome())

  program = script.program
  if script.options.screen_limit is not none and program.screen_limit is some(limit) {
    screen_limit.new_screen_fits(program, limit, script.options.max_work, meaning.start(program))
  }
}

proof fn next_screen_fits(script: Script, paused: State, reply: [u8]) {
  require script.layout.can_wait(script.program, paused)

  claim script.has_room_to_show(script.outcome_after(paused, reply))

  program = script.program
  if script.options.screen_limit is not none and program.screen_limit is some(limit) {
    screen_limit.reply_has_room(program, limit, paused, reply)
    if meaning.answered(program, paused, reply) is some(next) {
      screen_limit.new_screen_fits(program, limit, script.options.max_work, next)
    } else {
      width.line_break_counts_once(limit.retry_text)
      width.counts_add(limit.retry_text + "\n", meaning.shown(program, paused))
    }
  }
}
