// The places where a conversation waits for a reply, and what they show.
//
// replies.stet reads the replies, room.stet measures prompts, and labels.stet judges a menu's
// labels.

import ./code { Address, Slot }
import ./labels { has_no_duplicate_label, has_no_label_read_as_more, has_no_misread_label }
import ./screen_limit { Break }
import ./template { Template }

// `source` is the question as it was written, for messages about the prompt. For a break, it's the
// line or question that's waiting.
//
// The names of the fields and cases of this type, and of the three below, are hashed into tokens.
// Before you change one, see `Program.fingerprint`.
pub data Prompt { source: Text, question: Template, expects: Expected }

pub type Expected =
  | anything(next: Address)
  | number(target: Slot, next: Address)
  | choice(List<Branch>)
  | more(Break)

  // Each page of a split menu is a prompt, whose question is all that the page shows. Any page
  // takes any choice. Only the last one holds them, or a menu would cost its pages times its
  // choices.
  | page(next_page: Address, last_page: Address)
  | last_page(first_page: Address, Box<SplitMenu>)

pub data Branch { label: Template, next: Address }
pub data SplitMenu { branches: List<Branch>, more_label: Text }

// The choices that it holds.
pub fn Expected.branches(self) -> [Branch] {
  match self {
    :choice(branches) => branches
    :last_page(_, menu) => menu.value.branches
    else => []
  }
}

// Adds what comes before the label in a choice's line. The More line is choice 0.
inline fn add_choice_prefix(edit line: Text, number: Int) { line.add("{number}. ") }

// The same as a text of its own, for `build`. Showing a menu doesn't use it, since it allocates.
pub inline fn choice_prefix(number: Int) -> Text {
  var prefix = ""
  add_choice_prefix(edit prefix, number)
  prefix
}

// Adds the question and any choices to the screen. Each line ends in a newline.
pub fn Prompt.add_to(self, edit screen: Text, values: [Int]) {
  proved require @shows_only_below(values.size)

  claim never panics
  claim screen == old screen + @shown(values)

  if not @question.is_empty() {
    @question.add_to(edit screen, values)
    screen.push('\n')
  }

  :choice(branches) = @expects else return
  for index, branch in branches {
    add_choice_prefix(edit screen, index + 1)
    branch.label.add_to(edit screen, values)
    screen.push('\n')
  }
}

// The rest of this file is only for the proofs.

pub spec fn Prompt.shown(self, values: [Int]) -> [u8] {
  is_blank = @question.pieces.size == 0 and @question.ending.size == 0
  heading = if is_blank { [] } else { @question.shown(values) + "\n" }
  if @expects is :choice(branches) { heading + choices_shown(branches, values) } else { heading }
}

pub spec fn choices_shown(branches: [Branch], values: [Int]) -> [u8] {
  last = branches.last() else return []
  choices_shown(branches[..branches.size - 1], values)
    + signed_decimal(branches.size)
    + ". "
    + last.label.shown(values)
    + "\n"
}

pub spec fn Prompt.shows(self, slot: Int) -> Bool {
  @question.shows(slot) or any branch in @expects.branches() { branch.label.shows(slot) }
}

pub spec fn Prompt.shows_only_below(self, slots: Int) -> Bool {
  @question.shows_only_below(slots)
    and every branch in @expects.branches() { branch.label.shows_only_below(slots) }
}

// Whether each answer leads to an address in `first..at`, and uses only this many slots, and a
// menu's labels can't be misread. A last page may turn to any address below `end`.
pub spec fn Expected.is_valid(self, first: Int, at: Int, end: Int, slots: Int) -> Bool {
  match self {
    :anything(next) | :more(Break { next, .. }) => first <= next < at
    :number(target, next) => target < slots and first <= next < at
    :choice(branches) => has_no_misread_label(branches)
      and has_no_duplicate_label(branches)
      and every branch in branches { first <= branch.next < at }
    :page(next_page, last_page) => first <= last_page <= next_page < at
    :last_page(first_page, menu) => first <= first_page < end
      and has_no_misread_label(menu.value.branches)
      and has_no_duplicate_label(menu.value.branches)
      and has_no_label_read_as_more(menu.value)
      and every branch in menu.value.branches { first <= branch.next < at }
  }
}
