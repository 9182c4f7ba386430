// Proves that no values make a prompt larger than it was taken to be.

part of prompt

pub spec fn Prompt.largest(self, variables: [Variable]) -> Int {
  opaque

  claim result >= 0

  question_largest(@question, variables)
    + if @expects is :choice(branches) { choices_largest(branches, variables) } else { 0 }
}

pub spec fn question_largest(question: Template, variables: [Variable]) -> Int {
  if question.pieces.size == 0 and question.ending.size == 0 {
    0
  } else {
    question.counted_width(variables) + 1
  }
}

spec fn choices_largest(branches: [Branch], variables: [Variable]) -> Int {
  claim result >= 0

  last = branches.last() else return 0
  choices_largest(branches[..branches.size - 1], variables)
    + signed_decimal(branches.size).size
    + last.label.counted_width(variables)
    + 3
}

pub proof fn is_never_larger(prompt: Prompt, variables: [Variable], values: [Int]) {
  require prompt.shows_only_below(variables.size) and are_in_range(values, variables)

  claim is_within(prompt.shown(values), prompt.largest(variables))

  template.is_never_wider(prompt.question, variables, values)
  line_break_counts_once(prompt.question.shown(values))
  if prompt.expects is :choice(branches) {
    choices_are_never_larger(branches, variables, values)
    counts_add(prompt.question.shown(values) + "\n", choices_shown(branches, values))
  }
}

proof fn choices_are_never_larger(branches: [Branch], variables: [Variable], values: [Int]) {
  require are_in_range(values, variables)
  require every branch in branches { branch.label.shows_only_below(variables.size) }

  claim is_within(choices_shown(branches, values), choices_largest(branches, variables))

  if branches.last() is some(last) {
    earlier = choices_shown(branches[..branches.size - 1], values)
    (number, label) = (signed_decimal(branches.size) + ". ", last.label.shown(values))
    choices_are_never_larger(branches[..branches.size - 1], variables, values)
    template.is_never_wider(last.label, variables, values)
    plain_bytes_count_once(number)
    counts_add(earlier, number)
    line_break_counts_once(earlier + number + label)
  }
}
