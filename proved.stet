// Laws that involve several calls. The package's users can't import this file.

import ./tokens/radix { Packed, Radix, Writer, width_of }
import ./tokens/token

pub data Digit { value: u64, radix: Radix } where value < radix

spec fn number_of(digits: [Digit]) -> Int {
  claim result >= 0

  lowest = digits.last() else return 0
  number_of(digits[..digits.size - 1]) * lowest.radix + lowest.value
}

// Any digits, of any radixes, come back out as they went in, and leave nothing behind.
pub fn digits_come_back(digits: [Digit]) -> Bool {
  claim result

  var writer = Writer.new()
  for at, digit in digits {
    invariant writer.value() == number_of(digits[..at])

    writer.push(digit.value, digit.radix)
  }

  var number = writer.finish().number
  for at, digit in reverse digits {
    invariant number.value() == number_of(digits[..at])

    if number.pop(digit.radix) != digit.value { return false }
  }

  number.is_zero()
}

// A token reads back as the number that it was written from.
pub fn token_comes_back(packed: Packed, fingerprint: u64) -> ProofOnly<Bool> {
  claim if width_of(packed.number.value()) <= packed.bits { result }

  found = token.read(token.write(packed, fingerprint), fingerprint)
  proof_only(found is some(number) and number.value() == packed.number.value())
}
