// Finds the labels of a menu that could be taken for something else, so that `build` can refuse it.
//
// A label that shows a variable can't be judged until it's shown, so each search passes over those.
// `choices` are the menu's as they were written, which is how a Problem quotes them.

import unicode
import ../failures { Problem }
import ../steps { Choice }
import ./marks { unmarked }
import ./prompt { Branch, SplitMenu }
import ./replies { find_by_number, number_picked }
import ./wording { Wording, as_read, means_more, reads_as_more }

// A label that would pick another choice, in any menu.
pub fn find_clash(question: Str, choices: [Choice], branches: [Branch]) -> Problem? {
  claim (result is none) == (has_no_misread_label(branches) and has_no_duplicate_label(branches))

  if find_misread_label(branches) is some(index) {
    return :misread_label(question, choices[index].label)
  }

  (earlier, index) = try find_duplicate_label(branches)
  :duplicate_label(question, choices[index].label, earlier + 1, index + 1)
}

// The first label that would turn the page, in a menu that's split.
pub fn find_page_turn(question: Str, choices: [Choice], menu: SplitMenu) -> Problem? {
  claim (result is none) == has_no_label_read_as_more(menu)

  index = try menu.branches.find_where(
    branch => branch.label.fixed_text() is some(label) and reads_as_more(label, menu.more_label)
  )

  :label_read_as_more(question, choices[index].label)
}

// The first label that reads as another choice's number.
fn find_misread_label(branches: [Branch]) -> Size? {
  claim (result is none) == has_no_misread_label(branches)
  claim if result is some(index) { index < branches.size }

  for index, branch in branches {
    label = branch.label.fixed_text() else continue
    if find_by_number(label, branches) is some(picked) and picked != index { return index }
  }

  none
}

// The first label that reads the same as an earlier one. It returns the earlier one's index, and
// then its own.
fn find_duplicate_label(branches: [Branch]) -> (Size, Size)? {
  claim (result is none) == has_no_duplicate_label(branches)
  claim if result is some((earlier, index)) {
    earlier < index < branches.size and clashes_with(branches[earlier], branches[index])
  }

  var seen = Map<Text, Size>()
  for index, branch in branches {
    invariant every key, at in seen { at < index and fixed_reading(branches[at]) == key }
    invariant every at in 0..index {
      if fixed_reading(branches[at]) is some(key) { seen.get(key) == at }
    }

    label = branch.label.fixed_text() else continue
    key = Wording(label).key()
    if seen.get(key) is some(earlier) { return (earlier, index) }
    seen[key] = index
  }

  none
}

// The rest of this file is only for the proofs.

// Whether each label that shows no variable is its own choice's number, or no choice's.
pub spec fn has_no_misread_label(branches: [Branch]) -> Bool {
  opaque

  every index, branch in branches {
    if branch.label.shows_no_variable()
        and number_picked(branch.label.ending, branches) is some(picked) {
      picked == index
    }
  }
}

pub spec fn has_no_duplicate_label(branches: [Branch]) -> Bool {
  opaque

  every index, branch in branches {
    every earlier in 0..index { not clashes_with(branches[earlier], branch) }
  }
}

spec fn clashes_with(branch: Branch, other: Branch) -> Bool {
  fixed_reading(branch) is not none and fixed_reading(branch) == fixed_reading(other)
}

// What its label is read as, without its case or its marks, or none if it shows a variable.
spec fn fixed_reading(branch: Branch) -> [u8]? {
  if branch.label.shows_no_variable() {
    unicode.folded(as_read(unmarked(branch.label.ending)))
  } else {
    none
  }
}

pub spec fn has_no_label_read_as_more(menu: SplitMenu) -> Bool {
  opaque

  every branch in menu.branches {
    if branch.label.shows_no_variable() { not means_more(branch.label.ending, menu.more_label) }
  }
}
