// The *width* of a text is how many of a text message's characters it takes, which isn't its size
// in bytes.
//
// Each function that measures, here or elsewhere, has a spec function for the proofs whose name
// starts with `counted_`.

import ../steps { Variable }

// A text message needs an escape for a few characters, and two units for any past U+FFFF.
pub fn width_of(text: Str) -> Int {
  claim result == counted_width(text)

  var total = 0
  for character in text.chars {
    is_escaped = character is '^' | '{' | '}' | '[' | ']' | '\\' | '|' | '~' | '€'
    total += if is_escaped or Int(character) > 0xFFFF { 2 } else { 1 }
  }

  total
}

// The width of the variable's widest value, which is at one end of its range.
pub fn widest_value(variable: Variable) -> Int {
  claim result == counted_widest_value(variable)

  max("{variable.low}".size, "{variable.high}".size)
}

// The rest of this file is only for the proofs.

// What a text counts for against a screen limit.
pub spec fn counted_width(text: [u8]) -> Int {
  opaque

  claim result >= 0

  utf8_chars(text).sum(code => if counts_twice(code) { 2 } else { 1 })
}

spec fn counts_twice(code: Int) -> Bool {
  code >= 0x1_0000
    or any each in ['^', '{', '}', '[', ']', '\\', '|', '~', '€'] { Int(each) == code }
}

pub spec fn counted_widest_value(variable: Variable) -> Int {
  max(signed_decimal(variable.low).size, signed_decimal(variable.high).size)
}

// Bytes that aren't UTF-8 wouldn't all be counted.
pub spec fn is_within(text: [u8], most: Int) -> Bool {
  is_utf8(text) and counted_width(text) <= most
}

pub proof fn counts_add(a: [u8], b: [u8]) {
  require is_utf8(a) and is_utf8(b)

  claim is_utf8(a + b) and counted_width(a + b) == counted_width(a) + counted_width(b)
}

pub proof fn line_break_counts_once(line: [u8]) {
  require is_utf8(line)

  claim is_utf8(line + "\n") and counted_width(line + "\n") == counted_width(line) + 1

  plain_bytes_count_once("\n")
}

// No character below A counts twice.
pub proof fn plain_bytes_count_once(text: [u8]) {
  require every byte in text { byte < 'A' }

  claim is_utf8(text) and counted_width(text) == text.size

  if text.size > 0 { plain_bytes_count_once(text[1..]) }
}

pub proof fn value_is_within(variable: Variable, value: Int) {
  require variable.low <= value <= variable.high

  claim is_within(signed_decimal(value), counted_widest_value(variable))

  plain_bytes_count_once(signed_decimal(value))
  if value < 0 { digits_grow(-value, -variable.low) } else { digits_grow(value, variable.high) }
}

proof fn digits_grow(small: Int, large: Int) {
  require 0 <= small <= large
  decreases small

  claim decimal(small).size <= decimal(large).size

  if small >= 10 { digits_grow(small / 10, large / 10) }
}
