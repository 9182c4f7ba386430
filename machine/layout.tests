import big { Nat }
import random
import ../tests/model_screens { length_of }
import ../tests/random_scripts { limited_options, random_program }
import ./screen_limit { ScreenLimit }

// The check characters don't stop a forger, so any number at all might arrive.
test "any number that's accepted is a conversation that can go on" (seed: Int) {
  options = limited_options(seed)
  limit = each(none, options.screen_limit).map(max_width => {
    ScreenLimit { max_width, more_label: options.more_label, retry_text: options.retry_text }
  })

  program = random_program(seed, limit)
  var budget = Budget(Size.largest(), program)
  layout = Layout(program, edit budget)
  var rng = random.new(seed)
  for bits in 0..200 {
    limbs = List.filled_by(bits / 64, _ => rng.next()) + [rng.next() >> (63 - bits % 64)]
    var conversation = layout.unpack(program, Number { limbs }) else continue
    for slot, variable in program.variables {
      expect variable.low <= conversation.values[slot] <= variable.high
    }

    // No two numbers stand for the same conversation.
    expect Nat.from_limbs(layout.pack(program, conversation).number.limbs) == Nat.from_limbs(limbs)

    var screen = ""
    _ = conversation.answer(program, "1")
    stop = conversation.run(program, 100, edit screen) catch _ { continue }
    if stop is :waiting { _ = layout.pack(program, conversation) }
    if limit is some(ScreenLimit { max_width, .. }) {
      expect length_of(screen.trim_suffix("\n")) <= max_width
    }
  }
}
