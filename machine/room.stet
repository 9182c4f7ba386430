// Measures lines and prompts as a script is built, with each variable at its widest.
//
// The *room* that some lines take is their width with a line break after each. So rooms add up, and
// no lines at all take none. screen_limit.stet decides what fits.

import ../steps { Variable }
import ./prompt as prompts { Branch, Prompt, choice_prefix, choices_shown }
import ./template { Template, are_in_range }
import ./width as widths { counts_add, is_within, line_break_counts_once, plain_bytes_count_once }

part proofs/room

// The room on a screen of this width, whose last line needs no line break.
pub fn room_within(width: Size) -> Int { width + 1 }

pub fn line_room(line: Template, variables: [Variable]) -> Int { line.width(variables) + 1 }

// An empty question takes no line.
pub fn question_room(question: Template, variables: [Variable]) -> Int {
  claim result == counted_question_room(question, variables)

  if question.is_empty() { 0 } else { line_room(question, variables) }
}

// A choice's prefix is plain ASCII, so its size is its width.
pub fn choice_room(number: Int, branch: Branch, variables: [Variable]) -> Int {
  choice_prefix(number).size + line_room(branch.label, variables)
}

// The question and any choices.
pub fn prompt_room(prompt: Prompt, variables: [Variable]) -> Int {
  claim result == counted_prompt_room(prompt, variables)

  var total = question_room(prompt.question, variables)
  :choice(branches) = prompt.expects else return total
  for index, branch in branches { total += choice_room(index + 1, branch, variables) }
  total
}

// The rest of this file is only for the proofs.

pub spec fn counted_prompt_room(prompt: Prompt, variables: [Variable]) -> Int {
  opaque

  claim result >= 0

  counted_question_room(prompt.question, variables)
    + if prompt.expects is :choice(branches) {
      counted_choices_room(branches, variables)
    } else {
      0
    }
}

pub spec fn counted_question_room(question: Template, variables: [Variable]) -> Int {
  if question.pieces.size == 0 and question.ending.size == 0 {
    0
  } else {
    question.counted_width(variables) + 1
  }
}

spec fn counted_choices_room(branches: [Branch], variables: [Variable]) -> Int {
  claim result >= 0

  last = branches.last() else return 0
  counted_choices_room(branches[..branches.size - 1], variables)
    + signed_decimal(branches.size).size
    + last.label.counted_width(variables)
    + 3
}
