import big { Nat }
import random
import ../tests/random_scripts { random_program }

// The check characters don't stop a forger, so any number at all might arrive.
test "any number that's accepted is a conversation that can go on" (seed: Int) {
  program = random_program(seed)
  var budget = Budget(Size.largest(), program)
  layout = Layout(program, edit budget)
  var rng = random.new(seed)
  for bits in 0..200 {
    limbs = List.filled_by(bits / 64, _ => rng.next()) + [rng.next() >> (63 - bits % 64)]
    var conversation = layout.unpack(program, Number { limbs }) else continue
    for slot, variable in program.variables {
      expect variable.low <= conversation.values[slot] <= variable.high
    }

    // No two numbers stand for the same conversation.
    expect Nat.from_limbs(layout.pack(program, conversation).number.limbs) == Nat.from_limbs(limbs)

    var screen = ""
    _ = conversation.answer(program, "1")
    stop = conversation.run(program, 100, edit screen) catch _ { continue }
    if stop is :waiting { _ = layout.pack(program, conversation) }
  }
}
