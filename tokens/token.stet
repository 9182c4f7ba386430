// Writes a number as a token, and reads it back.
//
// A token is the number in base 64, lowest digit first, and then four check characters. The check
// depends on the script too, so it catches a token from another script as well as a damaged one.
// It has no secret in it, so it doesn't stop anyone who sets out to forge a token.

import xxh
import ./radix { Number, Packed }

must only panic explicitly

// Each of these is one character in a text message, and needs no escape in a URL.
const alphabet = "ABCDEFGHIJKLMNOPQRSTUVWXYZabcdefghijklmnopqrstuvwxyz0123456789-_"
const digit_of: List<u8?> = List.filled_by(256, byte => position_in_alphabet(u8(byte)))
const check_size = 4

fn position_in_alphabet(byte: u8) -> u8? { u8(try alphabet.bytes.find(byte)) }

// How many characters are in a token whose number takes this many bits.
pub fn size_for(bits: Size) -> Int { bits.ceil_div(6) + check_size }

pub fn write(packed: Packed, fingerprint: u64) -> Text {
  var token = List<u8>()
  token.reserve(size_for(packed.bits))
  for bit in 0..packed.bits by 6 { token.push(alphabet[six_bits_at(packed.number.limbs, bit)]) }
  token.extend(check_for(token, fingerprint))
  token.into_text() else panic("the alphabet is ASCII")
}

// Returns none unless the token has the right check for this fingerprint.
pub fn read(token: [u8], fingerprint: u64) -> Number? {
  if token.size < check_size { return none }
  digits = token[..token.size - check_size]
  if token[digits.size..] != check_for(digits, fingerprint) { return none }

  var limbs = List.filled((6 * digits.size).ceil_div(64), u64(0))
  for at, character in digits {
    digit = u64(try digit_of[character])
    (limb, shift) = (6 * at / 64, 6 * at % 64)
    limbs[limb] |= digit <<% shift
    if shift > 58 { limbs[limb + 1] = digit >> (64 - shift) }
  }

  Number { limbs }
}

// The bits beyond a number's last limb are zeros.
fn six_bits_at(limbs: [u64], bit: Size) -> u64 {
  (limb, shift) = (bit / 64, bit % 64)
  var bits = (limbs.get(limb) else 0) >> shift
  if shift > 58 { bits |= (limbs.get(limb + 1) else 0) <<% (64 - shift) }
  bits & 63
}

fn check_for(digits: [u8], fingerprint: u64) -> [u8; check_size] {
  hash = xxh.xxh64(digits, fingerprint)
  var check = [u8(0); check_size]
  for at in 0..check_size { check[at] = alphabet[(hash >> (6 * at)) & 63] }
  check
}
