// Text with variables in it, such as "You scored <score>".

import ../steps { Variable }
import ./width as widths {
  counted_width, counts_add, is_within, counted_widest_value, widest_value, width_of,
}

// Each piece is some plain text and then a variable's value. `ending` follows the last of them.
// The names of both types' fields are hashed into tokens. See `Program.fingerprint`.
pub data Template { pieces: List<Piece>, ending: Text }
pub data Piece { before: Text, slot: Size }

const name_characters = ascii_set_where(c => c is 'a'..='z' | 'A'..='Z' | '0'..='9' | '_')

pub fn is_name(text: Str) -> Bool {
  not text.is_empty() and text.skip(0, name_characters) == text.size
}

// A < that doesn't begin a <name> or a << is plain text, as in "age <18".
pub fn parse<E>(text: Str, slot_of: fn(Str) -> Size fails E) -> Template fails E {
  var pieces = List<Piece>(), plain = "", rest: Str = text
  loop {
    decreases rest.size

    (before, found) = rest.cut('<')
    plain.add(before)
    after = found else return Template { pieces, ending: plain }
    name_size = after.skip(0, name_characters)
    if name_size > 0 and after.get(name_size) == '>' {
      pieces.push(Piece { before: replace(edit plain, ""), slot: slot_of(after[..name_size]) })
      rest = after[name_size + 1..]
    } else {
      plain.push('<')
      rest = after.trim_prefix("<")
    }
  }
}

pub fn Template.is_empty(self) -> Bool { @pieces.is_empty() and @ending.is_empty() }

// Its text, if it shows no variable.
pub fn Template.fixed_text(self) -> Str? {
  claim if @shows_no_variable() { result is some(text) and text == @ending } else { result is none }

  if @pieces.is_empty() { @ending } else { none }
}

// How much it counts toward a screen limit, with each variable at its widest.
pub fn Template.width(self, variables: [Variable]) -> Int {
  claim result == @counted_width(variables)

  var total = 0
  for piece in @pieces {
    total += width_of(piece.before) + widest_value(variables[piece.slot])
  }

  total + width_of(@ending)
}

pub fn Template.add_to(self, edit screen: Text, values: [Int]) {
  proved require @shows_only_below(values.size)

  claim never panics
  claim screen == old screen + @shown(values)

  for piece in @pieces {
    screen.add(piece.before)
    screen.add_int(values[piece.slot])
  }

  screen.add(@ending)
}

// The rest of this file is only for the proofs.

pub spec fn Template.shown(self, values: [Int]) -> [u8] { pieces_shown(@pieces, values) + @ending }

spec fn pieces_shown(pieces: [Piece], values: [Int]) -> [u8] {
  last = pieces.last() else return []
  pieces_shown(pieces[..pieces.size - 1], values)
    + last.before
    + signed_decimal(values.get(last.slot) else 0)
}

pub spec fn Template.counted_width(self, variables: [Variable]) -> Int {
  claim result >= 0

  counted_pieces_width(@pieces, variables) + counted_width(@ending)
}

spec fn counted_pieces_width(pieces: [Piece], variables: [Variable]) -> Int {
  claim result >= 0

  last = pieces.last() else return 0
  counted_pieces_width(pieces[..pieces.size - 1], variables)
    + counted_width(last.before)
    + if variables.get(last.slot) is some(variable) { counted_widest_value(variable) } else { 0 }
}

pub spec fn are_in_range(values: [Int], variables: [Variable]) -> Bool {
  values.size == variables.size
    and every slot, variable in variables { variable.low <= values[slot] <= variable.high }
}

pub spec fn Template.shows_no_variable(self) -> Bool { @pieces.size == 0 }

pub spec fn Template.shows_only_below(self, slots: Int) -> Bool {
  every piece in @pieces { piece.slot < slots }
}

pub spec fn Template.shows(self, slot: Int) -> Bool {
  any piece in @pieces { piece.slot == slot }
}

pub proof fn shows_the_same(template: Template, a: [Int], b: [Int]) {
  require every slot: Int {
    if template.shows(slot) { a.get(slot) == b.get(slot) }
  }

  claim template.shown(a) == template.shown(b)
}

// No values make a template wider than it was taken to be.
pub proof fn is_never_wider(template: Template, variables: [Variable], values: [Int]) {
  require template.shows_only_below(variables.size) and are_in_range(values, variables)

  claim is_within(template.shown(values), template.counted_width(variables))

  pieces_are_never_wider(template.pieces, variables, values)
  counts_add(pieces_shown(template.pieces, values), template.ending)
}

proof fn pieces_are_never_wider(pieces: [Piece], variables: [Variable], values: [Int]) {
  require are_in_range(values, variables) and every piece in pieces { piece.slot < variables.size }

  claim is_within(pieces_shown(pieces, values), counted_pieces_width(pieces, variables))

  if pieces.last() is some(last) {
    earlier = pieces_shown(pieces[..pieces.size - 1], values)
    pieces_are_never_wider(pieces[..pieces.size - 1], variables, values)
    widths.value_is_within(variables[last.slot], values[last.slot])
    counts_add(earlier, last.before)
  }
}
