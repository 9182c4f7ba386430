// Lemmas about a number's limbs and bits.

part of radix

pub proof fn bit_width_grows(a: Int, b: Int) {
  require a <= b

  claim bit_width_of(a) <= bit_width_of(b)

  if a > 0 { bit_width_grows(a / 2, b / 2) }
}

proof fn bit_width_by_top_limb(limbs: [u64], top: Int) {
  require 0 <= top < limbs.size and limbs[top] > 0
  require every at in top + 1..limbs.size { limbs[at] == 0 }

  claim bit_width_of(value_of(limbs)) == 64 * top + limbs[top].bit_width()

  if top == 0 {
    bit_width_of_word(limbs[0])
  } else {
    bit_width_by_top_limb(limbs[1..], top - 1)
    bit_width_of_shifted(value_of(limbs[1..]), limbs[0], 64)
  }
}

proof fn bit_width_of_word(word: u64) {
  claim bit_width_of(word) == word.bit_width()

  if word > 0 { bit_width_of_word(word / 2) }
}

proof fn bit_width_of_shifted(high: Int, low: Int, shift: Int) {
  require high > 0 and shift >= 0 and 0 <= low < pow2(shift)

  decreases shift

  claim bit_width_of(high * pow2(shift) + low) == bit_width_of(high) + shift

  if shift > 0 { bit_width_of_shifted(high, low / 2, shift - 1) }
}

// What a 1 in this limb is worth.
spec fn weight(at: Int) -> Int {
  if at <= 0 { 1 } else { (1 << 64) * weight(at - 1) }
}

proof fn add_highest(limbs: [u64], at: Int) {
  require 0 <= at < limbs.size

  claim value_of(limbs[..at + 1]) == value_of(limbs[..at]) + limbs[at] * weight(at)

  if at > 0 { add_highest(limbs[1..], at - 1) }
}

// The bits of the limbs are the bits of the number.
pub proof fn limbs_have_its_bits(limbs: [u64], at: Int) {
  require at >= 0

  claim bit_of(limbs, at) == is_bit_set(value_of(limbs), at)

  if limbs.size == 0 {
    no_bit_beyond_width(0, at)
  } else {
    bit_of_shifted(value_of(limbs[1..]), limbs[0], 64, at)
    if at < 64 { bit_of_word(limbs[0], at) } else { limbs_have_its_bits(limbs[1..], at - 64) }
  }
}

pub proof fn bit_of_word(word: u64, at: Int) {
  require 0 <= at < 64

  claim has_bit(word, at) == is_bit_set(word, at)

  if at > 0 { bit_of_word(word / 2, at - 1) }
}

pub proof fn bit_of_shifted(high: Int, low: Int, shift: Int, at: Int) {
  require high >= 0 and shift >= 0 and at >= 0 and 0 <= low < pow2(shift)
  decreases shift

  claim is_bit_set(high * pow2(shift) + low, at)
    == if at < shift { is_bit_set(low, at) } else { is_bit_set(high, at - shift) }

  if shift > 0 and at > 0 { bit_of_shifted(high, low / 2, shift - 1, at - 1) }
}

pub proof fn no_bit_beyond_width(n: Int, at: Int) {
  require n >= 0 and at >= bit_width_of(n)
  decreases at

  claim not is_bit_set(n, at)

  if at > 0 { no_bit_beyond_width(n / 2, at - 1) }
}

pub proof fn same_bits_same_number(a: Int, b: Int) {
  require a >= 0 and b >= 0
  require every at in 0..max(bit_width_of(a), bit_width_of(b)) {
    is_bit_set(a, at) == is_bit_set(b, at)
  }

  decreases a + b

  claim a == b

  if a + b > 0 {
    prove every at in 0..max(bit_width_of(a / 2), bit_width_of(b / 2)) {
      is_bit_set(a / 2, at) == is_bit_set(b / 2, at)
    } by {
      prove is_bit_set(a, at + 1) == is_bit_set(b, at + 1)
    }

    same_bits_same_number(a / 2, b / 2)
  }
}
