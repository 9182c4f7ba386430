// How long a token is, and why none is longer than the one that `build` measured.

part of tinytalk

// Whether this is the size of some stack's token, and no stack has a longer one.
spec fn is_longest(deepest: Footprint?, layout: Layout, program: Program) -> Bool {
  longest = deepest else return every stack: List<Position> { not layout.is_stack(stack) }
  (any stack: List<Position> {
    layout.is_stack(stack) and footprint.size_at(stack, layout, program) == longest.token_size
  })
    and every stack: List<Position> {
      if layout.is_stack(stack) {
        footprint.size_at(stack, layout, program) <= longest.token_size
      }
    }
}

// A token's size follows from its prompt and calls, whatever the values are.
spec fn Script.size_for(self, paused: State) -> Int {
  footprint.size_at(@layout.stack_at(paused.at, paused.calls), @layout, @program)
}

// Whether the screen's token has room for just its return points and the variables that it holds.
// `layout.waits_at_a_stack` shows that those are the ones that can be read again.
spec fn Script.wastes_no_room(self, screen: Screen, outcome: Outcome) -> Bool {
  if outcome.ending is :waiting(paused) { screen.token?.size == @size_for(paused) }
}

proof fn fits_the_limit(script: Script, paused: State) {
  require script.layout.can_wait(script.program, paused)

  claim script.size_for(paused) <= script.token_limit

  layouts.waits_at_a_stack(script.layout, script.program, paused)
  layouts.route_is_short(
    script.layout,
    script.program,
    script.layout.stack_at(paused.at, paused.calls),
  )
}
