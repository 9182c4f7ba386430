// Writes a number as a token, and reads it back.
//
// A token is the number in base 64, lowest digit first, and then four check characters. The check
// depends on the script too, so it catches a token from another script as well as a damaged one.
// It has no secret in it, so it doesn't stop anyone who sets out to forge a token.

import xxh
import ./radix { Number, Packed, bit_of, is_bit_set, bit_width_of }

must not panic

part proofs/token

// Each of these is one character in a text message, and needs no escape in a URL.
const alphabet = "ABCDEFGHIJKLMNOPQRSTUVWXYZabcdefghijklmnopqrstuvwxyz0123456789-_"
const digit_of: List<u8?> = List.filled_by(256, byte => position_in_alphabet(u8(byte)))
const check_size = 4

fn position_in_alphabet(byte: u8) -> u8? { u8(try alphabet.bytes.find(byte)) }

// How many characters are in a token whose number takes this many bits.
pub fn size_for(bits: Size) -> Int { bits.ceil_div(6) + check_size }

pub fn write(packed: Packed, fingerprint: u64) -> Text {
  claim result.size == size_for(packed.bits)
  claim if bit_width_of(packed.number.value()) <= packed.bits {
    number_in(result, fingerprint) == packed.number.value()
  }

  var token = List<u8>()
  token.reserve(size_for(packed.bits))
  for bit in 0..packed.bits by 6 {
    invariant every at in 0..token.size {
      token[at] == alphabet[six_bits_at(packed.number.limbs, 6 * at)]
    }

    token.push(alphabet[six_bits_at(packed.number.limbs, bit)])
  }

  proof if bit_width_of(packed.number.value()) <= packed.bits {
    digits_spell_number(token, packed.number)
  }

  token.extend(check_for(token, fingerprint))
  token.into_text() else panic("the alphabet is ASCII")
}

// Returns none unless the token has the right check for this fingerprint.
pub fn read(token: [u8], fingerprint: u64) -> Number? {
  claim match number_in(token, fingerprint) {
    some(value) => result is some(number) and number.value() == value
    none => result is none
  }

  if token.size < check_size { return none }
  digits = token[..token.size - check_size]
  if token[digits.size..] != check_for(digits, fingerprint) { return none }

  var limbs = List.filled((6 * digits.size).ceil_div(64), u64(0))
  for at, character in digits {
    invariant every bit in 0..64 * limbs.size {
      bit_of(limbs, bit) == (bit < 6 * at and spelled_bit(digits, bit))
    }

    digit = u64(try digit_of[character])
    put_six_bits(edit limbs, 6 * at, digit)
  }

  proof same_bits_spell_number(digits, Number { limbs })
  Number { limbs }
}

// The bits from `bit` on have to be zeros.
inline fn put_six_bits(edit limbs: [u64], bit: Size, digit: u64) {
  require bit <= 64 * limbs.size - 6
  proved require digit < 64 and every later in bit..64 * limbs.size { not bit_of(limbs, later) }

  claim every at in 0..64 * limbs.size {
    bit_of(limbs, at)
      == if at < bit { bit_of(old limbs, at) } else { at < bit + 6 and has_bit(digit, at - bit) }
  }

  (limb, shift) = (bit / 64, bit % 64)
  proof shifts_move_bits(limbs[limb], digit, shift)
  limbs[limb] |= digit <<% shift
  if shift > 58 { limbs[limb + 1] = digit >> (64 - shift) }
}

// The bits beyond a number's last limb are zeros.
fn six_bits_at(limbs: [u64], bit: Size) -> u64 {
  claim result < 64 and every at in 0..6 { has_bit(result, at) == bit_of(limbs, bit + at) }

  (limb, shift) = (bit / 64, bit % 64)
  var bits = (limbs.get(limb) else 0) >> shift
  if shift > 58 { bits |= (limbs.get(limb + 1) else 0) <<% (64 - shift) }
  bits & 63
}

fn check_for(digits: [u8], fingerprint: u64) -> [u8; check_size] {
  hash = xxh.xxh64(digits, fingerprint)
  var check = [u8(0); check_size]
  for at in 0..check_size { check[at] = alphabet[(hash >> (6 * at)) & 63] }
  check
}

// How many characters are in a token that has room for this many numbers: six bits go in each, and
// then there's the check.
pub spec fn size_for_count(count: Int) -> Int { (bit_width_of(count - 1) + 5) / 6 + 4 }

// What a token means, for the proofs.
pub spec fn number_in(token: [u8], fingerprint: u64) -> Int? {
  opaque

  claim if result is some(value) { value >= 0 }

  if not check_size <= token.size <= Size.max_items() { return none }
  digits = token[..token.size - check_size]
  if token[digits.size..] != check_for(digits, fingerprint) { return none }
  if every character in digits { digit_of[character] is not none } { spelled(digits) } else { none }
}

spec fn spelled(digits: [u8]) -> Int {
  claim result >= 0

  if digits.size == 0 { 0 } else { (digit_of[digits[0]] else 0) + 64 * spelled(digits[1..]) }
}
