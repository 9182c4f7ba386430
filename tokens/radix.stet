// Mixed-radix numbers of any size, which work as stacks of digits.
//
// Each digit has a radix of its own, so three digits with 3, 5 and 7 possible values make a number
// below 105. That's under 7 bits, where three bit fields would take 8.

must only panic explicitly

part proofs/radix

// How many values a digit can have.
pub type Radix = u64 where it >= 1

// The limbs are the number's digits in base 2^64, lowest first. Zeros at the end change nothing.
pub data Number { limbs: List<u64> = [] }

pub spec fn Number.value(self) -> Int { value_of(@limbs) }

// Makes `digit` the number's lowest digit.
pub fn Number.push(edit self, digit: u64, radix: Radix) {
  claim @value() == (old self).value() * radix + digit

  var carry = digit
  for at in 0..@limbs.size {
    invariant value_of(@limbs[..at]) + carry * weight(at)
      == value_of((old @limbs)[..at]) * radix + digit

    (carry, @limbs[at]) = multiply_add(@limbs[at], radix, carry)
    proof add_highest(@limbs, at)
    proof add_highest(old @limbs, at)
  }

  spec full = @limbs
  if carry > 0 {
    @limbs.push(carry)
    proof add_highest(@limbs, full.size)
  }
}

// Removes the number's lowest digit, and returns it.
pub fn Number.pop(edit self, radix: Radix) -> u64 {
  claim result < radix and @value() * radix + result == (old self).value()
  claim @value() == (old self).value() / radix and result == (old self).value() % radix

  var remainder = u64(0)
  for at in reverse 0..@limbs.size {
    invariant value_of(@limbs[at..]) * radix + remainder == value_of((old @limbs)[at..])

    (@limbs[at], remainder) = remainder.div_wide(@limbs[at], radix)
  }

  proof if @limbs.size > 0 { add_highest(@limbs, @limbs.size - 1) }

  // Without this, every later digit would cost as many divisions as the first.
  if @limbs.last() == 0 { _ = @limbs.pop() }
  remainder
}

pub fn Number.is_zero(self) -> Bool {
  claim result == (@value() == 0)

  @limbs.all(limb => limb == 0)
}

// How many bits it takes to write the number.
pub fn Number.bit_width(self) -> Size {
  claim result == bit_width_of(@value())

  top = @limbs.find_last_where(limb => limb > 0) else return 0
  proof bit_width_by_top_limb(@limbs, top)
  64 * top + @limbs[top].bit_width()
}

// Returns the high and low halves of a * b + c, which always fits in 128 bits.
fn multiply_add(a: u64, b: u64, c: u64) -> (u64, u64) {
  claim result.0 * (1 << 64) + result.1 == a * b + c

  low = a *% b +% c
  (a.mul_high(b) + u64(Int(low < c)), low)
}

// Pushes digits onto a number. It gathers as many as fit in one word before it touches the limbs.
pub type Writer {
  number: Number = Number {},

  // What the number would be if each digit had been its highest.
  largest: Number = Number {},
  gathered: u64 = 0,
  gathered_radix: Radix = 1,
} where gathered < gathered_radix
  claim @number.value() <= @largest.value()

// A finished number, and the bits that it takes to write any number with the same radixes.
pub data Packed { number: Number, bits: Size }

pub spec fn Writer.value(self) -> Int { @number.value() * @gathered_radix + @gathered }

// The product of the radixes, which is how many numbers these digits could have made.
pub spec fn Writer.count(self) -> Int { (@largest.value() + 1) * @gathered_radix }

pub fn Writer.new() -> Writer {
  claim result.value() == 0 and result.count() == 1

  Writer {}
}

pub fn Writer.push(edit self, digit: u64, radix: Radix) {
  require digit < radix

  claim @value() == (old self).value() * radix + digit
  claim @count() == (old self).count() * radix

  if @gathered_radix.checked_mul(radix) is some(product) {
    (@gathered, @gathered_radix) = (@gathered * radix + digit, product)
  } else {
    @flush()
    (@gathered, @gathered_radix) = (digit, radix)
  }
}

pub fn Writer.finish(take self) -> Packed {
  claim result.number.value() == (old self).value() < (old self).count()
  claim result.bits == bit_width_of((old self).count() - 1)

  var writer = take self
  writer.flush()
  bits = writer.largest.bit_width()
  Packed { number: take writer.number, bits }
}

fn Writer.flush(edit self) {
  @number.push(@gathered, @gathered_radix)
  @largest.push(@gathered_radix - 1, @gathered_radix)
}

// The rest of this file is only for the proofs.

// How many bits it takes to write n.
pub spec fn bit_width_of(n: Int) -> Int {
  claim result >= 0

  if n <= 0 { 0 } else { 1 + bit_width_of(n / 2) }
}

pub spec fn value_of(limbs: [u64]) -> Int {
  claim result >= 0
  claim (result == 0) == every limb in limbs { limb == 0 }

  if limbs.size == 0 { 0 } else { limbs[0] + (1 << 64) * value_of(limbs[1..]) }
}

// The bits beyond the last limb are zeros.
pub spec fn bit_of(limbs: [u64], at: Int) -> Bool {
  0 <= at < 64 * limbs.size and has_bit(limbs[at / 64], at % 64)
}

pub spec fn is_bit_set(n: Int, at: Int) -> Bool {
  decreases max(at, 0)

  if at <= 0 { n % 2 == 1 } else { is_bit_set(n / 2, at - 1) }
}
