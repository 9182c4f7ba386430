import big { Nat }

fn written(limbs: [u64], fingerprint: u64) -> Text {
  write(Packed { number: Number { limbs }, bits: 64 * limbs.size }, fingerprint)
}

test "the lowest digit comes first, and the size doesn't depend on the value" {
  token = write(Packed { number: Number { limbs: [2 * 64 + 26] }, bits: 13 }, 0)
  expect token.starts_with("aCA") and token.size == 7
  expect write(Packed { number: Number {}, bits: 0 }, 0).size == 4
}

test "a token has the number's digits in base 64" (limbs: List<u64>, fingerprint: u64) {
  token = written(limbs, fingerprint)
  expect token.size == size_for(64 * limbs.size)
  for at in 0..token.size - check_size {
    expect Nat.from_limbs(limbs).shr(6 * at).low_bits(6).to_u64()
      == u64(alphabet.bytes.find(token[at]) else panic("it isn't in the alphabet"))
  }
}

test "reading a token undoes writing it" (limbs: List<u64>, fingerprint: u64) {
  number = read(written(limbs, fingerprint), fingerprint) else panic("it was refused")
  expect Nat.from_limbs(number.limbs) == Nat.from_limbs(limbs)
}

test "a token that's changed, cut short or lengthened is refused" {
  token = written([0x0123_4567_89ab_cdef, 42], 7)
  for at in 0..token.size {
    expect read(token[..at], 7) is none and read(token[at + 1..], 7) is none
    for byte in 0..256 {
      var changed = copy token.bytes
      changed[at] = u8(byte)
      expect (read(changed, 7) is none) == (byte != token[at])
    }
  }

  for character in alphabet.bytes { expect read(concat([token, [character]]), 7) is none }
}

test "a token is refused under another fingerprint" {
  token = written([99], 0)
  for fingerprint in 1..1000 { expect read(token, u64(fingerprint)) is none }
}

test "a character outside the alphabet is refused, even with the right check" {
  expect read(concat(["a!", check_for("a!", 7)]), 7) is none
}

test "the digits are those of base 64 for URLs" {
  for digit in 0..64 {
    token = write(Packed { number: Number { limbs: [u64(digit)] }, bits: 6 }, 0)
    expect token[0] == match digit {
      0..=25 => u8('A' + digit)
      26..=51 => u8('a' + digit - 26)
      52..=61 => u8('0' + digit - 52)
      62 => '-'
      else => '_'
    }
  }
}

// The proofs share check_for with the code, so they'd hold even if it let every bad token through.
test "the check is a whole 24 bits of the hash" (digits: List<u8>, fingerprint: u64) {
  var check = 0
  for character in reverse check_for(digits, fingerprint) {
    check = 64 * check + (alphabet.bytes.find(character) else panic("it isn't in the alphabet"))
  }

  expect check == xxh.xxh64(digits, fingerprint) % (1 << 24)
}
