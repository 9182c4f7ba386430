// Proves that no values make a prompt take more room than it was measured at.

part of room

pub proof fn prompt_has_room(prompt: Prompt, variables: [Variable], values: [Int]) {
  require prompt.shows_only_below(variables.size) and are_in_range(values, variables)

  claim is_within(prompt.shown(values), counted_prompt_room(prompt, variables))

  template.is_never_wider(prompt.question, variables, values)
  line_break_counts_once(prompt.question.shown(values))
  if prompt.expects is :choice(branches) {
    choices_have_room(branches, variables, values)
    counts_add(prompt.question.shown(values) + "\n", choices_shown(branches, values))
  }
}

proof fn choices_have_room(branches: [Branch], variables: [Variable], values: [Int]) {
  require are_in_range(values, variables)
  require every branch in branches { branch.label.shows_only_below(variables.size) }

  claim is_within(choices_shown(branches, values), counted_choices_room(branches, variables))

  if branches.last() is some(last) {
    earlier = choices_shown(branches[..branches.size - 1], values)
    (number, label) = (signed_decimal(branches.size) + ". ", last.label.shown(values))
    choices_have_room(branches[..branches.size - 1], variables, values)
    template.is_never_wider(last.label, variables, values)
    plain_bytes_count_once(number)
    counts_add(earlier, number)
    line_break_counts_once(earlier + number + label)
  }
}
