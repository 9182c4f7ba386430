// The places where a conversation waits for a reply: what they show, and what they accept.

import ../steps { Variable }
import ./code { Address, Slot }
import ./template { Template }

// `source` is the question as it was written, for messages about the prompt.
pub data Prompt { source: Text, question: Template, expects: Expected }

pub type Expected =
  | anything(next: Address)
  | number(target: Slot, next: Address)
  | choice(List<Branch>)

pub data Branch { label: Template, next: Address }

// Adds the question and any choices to the screen. Each line ends in a newline.
pub fn Prompt.add_to(self, edit screen: Text, values: [Int]) {
  if not @question.is_empty() {
    @question.add_to(edit screen, values)
    screen.push('\n')
  }

  :choice(branches) = @expects else return
  for index, branch in branches {
    screen.add("{index + 1}. ")
    branch.label.add_to(edit screen, values)
    screen.push('\n')
  }
}

// Stores the answer, and returns where to go on. If the reply isn't an answer to this prompt, it
// changes nothing and returns none.
pub fn Prompt.accept(self, reply: Str, variables: [Variable], edit values: [Int]) -> Address? {
  match @expects {
    :anything(next) => next
    :number(target, next) => {
      values[target] = try number_in(reply, variables[target].low, variables[target].high)
      next
    }
    :choice(branches) => {
      if number_in(reply, 1, branches.size) is some(number) { return branches[number - 1].next }
      branches.first_where(branch => branch.has_label(reply, values))?.next
    }
  }
}

fn number_in(reply: Str, low: Int, high: Int) -> Int? {
  number = try reply.trim().to_int()
  if low <= number <= high { number } else { none }
}

fn Branch.has_label(self, reply: Str, values: [Int]) -> Bool {
  var label = ""
  @label.add_to(edit label, values)
  label.trim().equals_no_case_ascii(reply.trim())
}

// Whether each answer leads to an address in `first..end`, and uses only this many slots.
pub spec fn Expected.is_valid(self, first: Int, end: Int, slots: Int) -> Bool {
  match self {
    :anything(next) => first <= next < end
    :number(target, next) => target < slots and first <= next < end
    :choice(branches) => every branch in branches {
      branch.label.shows_only_below(slots) and first <= branch.next < end
    }
  }
}
