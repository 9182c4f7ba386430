// Reads a reply to a prompt, and works out where the conversation goes on.

import ./code { Address, Program }
import ./marks { unmarked }
import ./prompt as prompts { Branch, Prompt, SplitMenu }
import ./template
import ./wording { Wording, means_more, number_meant, reads_as_more, reads_the_same }

// Stores the answer, and returns where to go on. If the reply isn't an answer to this prompt, it
// changes nothing and returns none. `at` is the prompt's own address.
pub fn accept(
  prompt: Prompt,
  reply: Str,
  at: Address,
  program: Program,
  edit values: [Int],
) -> Address? {
  proved require program.is_well_formed() and values.size == program.variables.size
  proved require program.code.get(at) is some(:prompt(own)) and own == prompt

  claim never panics
  claim match prompt.expects {
    :anything(next) => result == next and values == old values
    :number(target, next) => match number_meant(
      unmarked(reply),
      program.variables[target].low,
      program.variables[target].high,
    ) {
      some(number) => result == next and values == (old values).with_item_at(target, number)
      none => result is none and values == old values
    }
    :choice(branches) => values == old values and match choice_meant(reply, branches, values) {
      some(index) => result == branches[index].next
      none => result is none
    }
    :more(_) => result == at and values == old values
    :page(next_page, _) | :last_page(next_page, _) => values == old values
      and program.menu_of_page(at) is some(menu)
      and result == address_meant(reply, menu, next_page, values)
  }

  proof code.instruction_is_valid(program, at)
  match prompt.expects {
    :anything(next) => next
    :number(target, next) => {
      variable = program.variables[target]
      values[target] = try Wording(reply).number_in(variable.low, variable.high)
      next
    }
    :choice(branches) => choose(reply, branches, none, values)
    :more(_) => at
    :page(next_page, last_page) =>
      choose_on_page(reply, program.split_menu_at(last_page), next_page, values)
    :last_page(first_page, menu) => choose_on_page(reply, menu.value, first_page, values)
  }
}

fn choose_on_page(reply: Str, menu: SplitMenu, next_page: Address, values: [Int]) -> Address? {
  proved require every branch in menu.branches { branch.label.shows_only_below(values.size) }

  claim result == address_meant(reply, menu, next_page, values)

  choose(reply, menu.branches, PageTurn { more_label: menu.more_label, next_page }, values)
}

// How to get from one page of a split menu to the next.
data PageTurn { more_label: Str, next_page: Address }

// A reply is a choice's number first, then on a page 0 or the More label, and then a choice's
// label.
inline fn choose(reply: Str, branches: [Branch], turn: PageTurn?, values: [Int]) -> Address? {
  proved require every branch in branches { branch.label.shows_only_below(values.size) }

  if find_by_number(reply, branches) is some(index) { return branches[index].next }
  if turn is some(page) and reads_as_more(reply, page.more_label) { return page.next_page }
  branches[try find_by_label(reply, branches, values)].next
}

// The choice whose number the reply is.
pub fn find_by_number(reply: Str, branches: [Branch]) -> Size? {
  claim result == number_picked(reply, branches)

  (try Wording(reply).number_in(1, branches.size)) - 1
}

// The first label that matches with its marks, or else the first that matches without them.
fn find_by_label(reply: Str, branches: [Branch], values: [Int]) -> Size? {
  proved require every branch in branches { branch.label.shows_only_below(values.size) }

  claim result == label_picked(reply, branches, values)

  (bare, whole) = (Wording(reply), Wording.with_marks(reply))
  var first: Size? = none, label = ""
  for index, branch in branches {
    invariant every done in branches[..index] {
      match_of(reply, done.label.shown(values)) is not :with_marks
    }

    invariant first == branches[..index].find_where(
      done => match_of(reply, done.label.shown(values)) is :without_marks
    )

    label.clear()
    branch.label.add_to(edit label, values)
    if not Wording(label).is_same_as(bare) { continue }
    if Wording.with_marks(label).is_same_as(whole) { return index }
    first = first else index
  }

  first
}

// The rest of this file is only for the proofs.

// A reply means a choice's number if it can, and otherwise a label that matches.
pub spec fn choice_meant(reply: [u8], branches: [Branch], values: [Int]) -> Int? {
  claim if result is some(index) { 0 <= index < branches.size }

  number_picked(reply, branches) else label_picked(reply, branches, values)
}

pub spec fn number_picked(reply: [u8], branches: [Branch]) -> Int? {
  (try number_meant(unmarked(reply), 1, branches.size)) - 1
}

spec fn label_picked(reply: [u8], branches: [Branch], values: [Int]) -> Int? {
  branches.find_where(branch => match_of(reply, branch.label.shown(values)) is :with_marks)
    else branches.find_where(
      branch => match_of(reply, branch.label.shown(values)) is :without_marks
    )
}

// On a page, a reply is a choice's number first, then 0 or the More label, and then a choice's
// label.
pub spec fn address_meant(
  reply: [u8],
  menu: SplitMenu,
  next_page: Address,
  values: [Int],
) -> Address? {
  if number_picked(reply, menu.branches) is none and means_more(reply, menu.more_label) {
    return next_page
  }

  menu.branches[try choice_meant(reply, menu.branches, values)].next
}

spec type Match = with_marks | without_marks | different

spec fn match_of(reply: [u8], label: [u8]) -> Match {
  if not reads_the_same(unmarked(reply), unmarked(label)) { return :different }
  if reads_the_same(reply, label) { :with_marks } else { :without_marks }
}

// A prompt looks the same, and takes the same replies, whatever is in the slots that it doesn't
// show.
pub proof fn shows_the_same(prompt: Prompt, a: [Int], b: [Int], reply: [u8]) {
  require every slot: Int {
    if prompt.shows(slot) { a.get(slot) == b.get(slot) }
  }

  spec branches = prompt.expects.branches()
  claim prompt.shown(a) == prompt.shown(b)
  claim choice_meant(reply, branches, a) == choice_meant(reply, branches, b)

  template.shows_the_same(prompt.question, a, b)
  prove every branch in branches { branch.label.shown(a) == branch.label.shown(b) } by {
    template.shows_the_same(branch.label, a, b)
  }
}
