// Laws that involve several calls. The package's users can't import this file.

import ./machine/code { Program }
import ./machine/layout as layouts { Layout }
import ./machine/marks { is_only_marks, unmarked }
import ./machine/meaning { State }
import ./machine/prompt { Branch, Prompt }
import ./machine/run { Conversation }
import ./machine/wording { reads_the_same }
import ./tokens/radix { Packed, Radix, Writer, bit_width_of }
import ./tokens/token

pub data Digit { value: u64, radix: Radix } where value < radix

spec fn number_of(digits: [Digit]) -> Int {
  claim result >= 0

  lowest = digits.last() else return 0
  number_of(digits[..digits.size - 1]) * lowest.radix + lowest.value
}

// Any digits, of any radixes, come back out as they went in, and leave nothing behind.
pub fn digits_come_back(digits: [Digit]) -> Bool {
  claim result

  var writer = Writer.new()
  for at, digit in digits {
    invariant writer.value() == number_of(digits[..at])

    writer.push(digit.value, digit.radix)
  }

  var number = writer.finish().number
  for at, digit in reverse digits {
    invariant number.value() == number_of(digits[..at])

    if number.pop(digit.radix) != digit.value { return false }
  }

  number.is_zero()
}

// A token reads back as the number that it was written from.
pub fn token_comes_back(packed: Packed, fingerprint: u64) -> ProofOnly<Bool> {
  claim if bit_width_of(packed.number.value()) <= packed.bits { result }

  found = token.read(token.write(packed, fingerprint), fingerprint)
  proof_only(found is some(number) and number.value() == packed.number.value())
}

// Unpacking gives back the prompt, the return points and the needed values that were packed.
pub fn conversation_comes_back(
  layout: Layout,
  program: Program,
  paused: Conversation,
) -> ProofOnly<Bool> {
  proved require layout.describes(program) and layout.can_wait(program, paused.state())

  claim result

  proof layouts.unpacking_undoes_packing(layout, program, paused.state())
  found = layout.unpack(program, layout.pack(program, paused).number)
  proof_only(
    found is some(unpacked)
      and layout.liveness.wait_alike(program, paused.state(), unpacked.state())
  )
}

// Whether it's waiting at a menu with these choices, or at any page of one.
spec fn is_at_menu(program: Program, paused: State, branches: [Branch]) -> Bool {
  if not program.is_well_formed() or not paused.fits(program) { return false }
  (program.code[paused.at] is :prompt(Prompt { expects: :choice(shown), .. }) and shown == branches)
    or (program.menu_of_page(paused.at) is some(menu) and menu.branches == branches)
}

// Says which kind of label can take a reply from one that shows no variable, whatever closing marks
// the reply has: only a label that shows a variable and reads the same. So in a menu that has no
// such label, each label picks its own choice. That holds on any page of a split menu too.
pub proof fn label_loses_only_to_a_variable(
  program: Program,
  paused: State,
  branches: [Branch],
  index: Size,
  reply: [u8],
) {
  require is_at_menu(program, paused, branches)
  require index < branches.size and branches[index].label.shows_no_variable()
  require unmarked(reply) == unmarked(branches[index].label.shown(paused.values))

  claim meaning.answered(program, paused, reply) is some(next) and any at, picked in branches {
    next.at == picked.next
      and (at == index or not picked.label.shows_no_variable())
      and reads_the_same(unmarked(reply), unmarked(picked.label.shown(paused.values)))
  }
}

// Narrows the law above, for a label that's sent just as it's shown. Then a label that takes the
// reply also has to come earlier, and have the same marks. So "Vote 2?" can't lose to a later
// "Vote <n>?", or to an earlier "Vote <n>!", though the reply "Vote 2" would lose to that one.
pub proof fn exact_label_loses_only_to_an_earlier_twin(
  program: Program,
  paused: State,
  branches: [Branch],
  index: Size,
) {
  require is_at_menu(program, paused, branches)
  require index < branches.size and branches[index].label.shows_no_variable()

  spec reply = branches[index].label.shown(paused.values)
  claim meaning.answered(program, paused, reply) is some(next)
    and any picked in branches[..=index] {
      next.at == picked.next and reads_the_same(reply, picked.label.shown(paused.values))
    }
}

// Adding a closing mark to a reply, or taking them all off, gives one that
// `label_loses_only_to_a_variable` covers.
pub proof fn marks_are_ignored(reply: [u8], mark: Str) {
  require not is_only_marks(reply) and is_mark_or_space(mark)

  claim unmarked(reply + mark) == unmarked(reply) == unmarked(unmarked(reply))
  claim not is_only_marks(unmarked(reply))
}

spec fn is_mark_or_space(text: Str) -> Bool {
  text is "." | "," | "!" | "?" | ")" | "।" | "۔" | "。" | " "
}

// A voter whose phone adds a closing mark or a space to an answer isn't asked again, and a number
// that was asked for keeps its value. The longer reply can take another mark in turn.
pub proof fn marks_never_cost_a_retry(program: Program, paused: State, reply: [u8], mark: Str) {
  require program.is_well_formed() and not is_only_marks(reply) and is_mark_or_space(mark)

  spec plain = meaning.answered(program, paused, reply)
  spec marked = meaning.answered(program, paused, reply + mark)
  claim if plain is not none { marked is not none }
  claim if program.code.get(paused.at) is some(:prompt(Prompt { expects: :number(_, _), .. })) {
    marked == plain
  }

  claim not is_only_marks(reply + mark)
}
