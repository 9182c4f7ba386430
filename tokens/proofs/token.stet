// Lemmas that tie a token's characters to its number's bits.

part of token

spec fn spelled_bit(digits: [u8], bit: Int) -> Bool {
  0 <= bit < 6 * digits.size
    and digit_of[digits[bit / 6]] is some(digit)
    and has_bit(digit, bit % 6)
}

proof fn digits_have_its_bits(digits: [u8], at: Int) {
  require at >= 0

  claim spelled_bit(digits, at) == is_bit_set(spelled(digits), at)

  if digits.size == 0 {
    radix.no_bit_beyond_width(0, at)
  } else {
    digit = digit_of[digits[0]] else 0
    radix.bit_of_shifted(spelled(digits[1..]), digit, 6, at)
    if at < 6 { radix.bit_of_word(digit, at) } else { digits_have_its_bits(digits[1..], at - 6) }
  }
}

proof fn same_bits_spell_number(digits: [u8], number: Number) {
  require every bit in 0..max(bit_width_of(spelled(digits)), bit_width_of(number.value())) {
    bit_of(number.limbs, bit) == spelled_bit(digits, bit)
  }

  claim spelled(digits) == number.value()

  prove every bit in 0..max(bit_width_of(spelled(digits)), bit_width_of(number.value())) {
    is_bit_set(spelled(digits), bit) == is_bit_set(number.value(), bit)
  } by {
    digits_have_its_bits(digits, bit)
    radix.limbs_have_its_bits(number.limbs, bit)
  }

  radix.same_bits_same_number(spelled(digits), number.value())
}

proof fn digits_spell_number(digits: [u8], number: Number) {
  require bit_width_of(number.value()) <= 6 * digits.size
  require every at in 0..digits.size { digits[at] == alphabet[six_bits_at(number.limbs, 6 * at)] }

  claim spelled(digits) == number.value()
  claim every character in digits { digit_of[character] is not none }

  prove every at in 0..digits.size {
    digit_of[digits[at]] is some(digit) and digit == six_bits_at(number.limbs, 6 * at)
  } by {
    alphabet_reads_back(six_bits_at(number.limbs, 6 * at))
  }

  prove every bit in 0..max(bit_width_of(spelled(digits)), bit_width_of(number.value())) {
    bit_of(number.limbs, bit) == spelled_bit(digits, bit)
  } by {
    if bit >= 6 * digits.size {
      radix.limbs_have_its_bits(number.limbs, bit)
      radix.no_bit_beyond_width(number.value(), bit)
    }
  }

  same_bits_spell_number(digits, number)
}

proof fn alphabet_reads_back(digit: u64) {
  require digit < 64

  claim digit_of[alphabet[digit]] is some(found) and found == digit
}

proof fn shifts_move_bits(word: u64, digit: u64, shift: Int) {
  require 0 <= shift < 64 and digit < 64

  claim every at in 0..64 {
    has_bit(word | digit <<% shift, at)
      == (has_bit(word, at) or shift <= at < shift + 6 and has_bit(digit, at - shift))
  } by bits

  claim if shift > 58 {
    every at in 0..64 {
      has_bit(digit >> (64 - shift), at)
        == (at + 64 < shift + 6 and has_bit(digit, at + 64 - shift))
    }
  } by bits
}
