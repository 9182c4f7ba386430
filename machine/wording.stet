// Reads a reply or a label as a number, or as words that can be compared.
//
// `build` judges labels as Wordings, and `resume` reads replies as Wordings, so the two agree.

import unicode
import ./marks { unmarked, without_marks }

// A reply or a label, in the form in which it's compared.
pub type Wording { pub readonly text: Str, plain: Text }
  claim @plain == as_read(@text)

// Leaves out the text's closing marks.
pub fn Wording.new(text: Str) -> Wording {
  claim result.text == unmarked(text)

  Wording.with_marks(without_marks(text))
}

pub fn Wording.with_marks(text: Str) -> Wording { Wording { text, plain: plain_form(text) } }

pub fn Wording.is_same_as(self, other: Wording) -> Bool {
  claim result == reads_the_same(@text, other.text)

  unicode.equals_no_case(@plain, other.plain)
}

// Two wordings have the same key just when they're the same, so a Map can find one among many.
pub fn Wording.key(self) -> Text {
  claim result == unicode.folded(as_read(@text))

  unicode.fold_simple(@plain)
}

pub fn Wording.number_in(self, low: Int, high: Int) -> Int? {
  claim result == number_meant(@text, low, high)

  number = try @plain.to_int()
  if low <= number <= high { number } else { none }
}

// Whether a reply or a label reads as 0 or the More label.
pub fn reads_as_more(text: Str, more_label: Str) -> Bool {
  claim result == means_more(text, more_label)

  wording = Wording(text)
  wording.number_in(0, 0) is not none or wording.is_same_as(Wording(more_label))
}

// Trims a reply or a label, and puts its digits in ASCII.
fn plain_form(text: Str) -> Text {
  claim result == as_read(text)

  var plain = ""
  for character in text.trim().chars {
    digit = unicode.digit_value(character)
    plain.push_char(if digit is some(value) { Char(u8('0' + value)) } else { character })
  }

  plain
}

// The rest of this file is only for the proofs.

// What a reply or a label is read as: it's trimmed, and a decimal digit of any script is its ASCII
// digit.
pub spec fn as_read(text: [u8]) -> [u8] {
  opaque

  unicode.utf8_of_chars(utf8_chars(text.trim()).map(code => code_as_read(code)))
}

spec fn code_as_read(code: Int) -> Int {
  bits = u32.of(code) else return code
  character = Char.of(bits) else return code
  if unicode.digit_value(character) is some(digit) { '0' + digit } else { code }
}

pub spec fn number_meant(reply: [u8], low: Int, high: Int) -> Int? {
  if parsed_int(as_read(reply)) is some(number) and low <= number <= high { number } else { none }
}

pub spec fn means_more(reply: [u8], more_label: [u8]) -> Bool {
  parsed_int(as_read(unmarked(reply))) == 0 or reads_the_same(unmarked(reply), unmarked(more_label))
}

pub spec fn reads_the_same(a: [u8], b: [u8]) -> Bool {
  unicode.folded(as_read(a)) == unicode.folded(as_read(b))
}
