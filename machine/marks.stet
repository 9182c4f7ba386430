// The closing marks, which are ignored at the end of a reply or a label.

// Takes the closing marks off the end, with any ASCII whitespace before or among them. A text that
// has nothing else is left as it is.
pub fn without_marks(text: Str) -> Str {
  claim result == unmarked(text)

  var rest = text
  loop {
    invariant before_marks(rest) == before_marks(text)
    decreases rest.size

    kept = rest
    last = rest.next_back() else return text
    is_mark = last is '.' | ',' | '!' | '?' | ')' | '\u{964}' | '\u{6D4}' | '\u{3002}'
    if not is_mark and last is not ' ' | '\t' | '\n' | '\r' | '\u{C}' { return kept }
  }
}

// The rest of this file is only for the proofs.

pub spec fn unmarked(text: [u8]) -> [u8] {
  opaque

  if is_only_marks(text) { text } else { before_marks(text) }
}

// Whether it has nothing but closing marks and whitespace.
pub spec fn is_only_marks(text: [u8]) -> Bool { before_marks(text).size == 0 }

spec fn before_marks(text: [u8]) -> [u8] {
  decreases text.size

  if ending_size(text) == 0 { text } else { before_marks(text[..text.size - ending_size(text)]) }
}

// How many bytes the last character has, if it's a closing mark or ASCII whitespace, or else 0.
spec fn ending_size(text: [u8]) -> Int {
  claim 0 <= result <= text.size

  last = text.last() else return 0
  if last is '.' | ',' | '!' | '?' | ')' | ' ' | '\t' | '\n' | '\r' | 0x0C { return 1 }
  if text.ends_with("\u{6D4}") { return 2 }
  if text.ends_with("।") or text.ends_with("。") { 3 } else { 0 }
}
