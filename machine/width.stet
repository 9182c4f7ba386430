// How much of a text message a text takes.

import ../steps { Variable }

// A text message needs an escape for a few characters, and two units for any past U+FFFF.
pub fn width_of(text: Str) -> Int {
  var total = 0
  for character in text.chars {
    is_escaped = character is '^' | '{' | '}' | '[' | ']' | '\\' | '|' | '~' | '€'
    total += if is_escaped or Int(character) > 0xFFFF { 2 } else { 1 }
  }

  total
}

// The width of the variable's widest value, which is at one end of its range.
pub fn widest_value(variable: Variable) -> Int {
  max("{variable.low}".size, "{variable.high}".size)
}
