// Mixed-radix numbers of any size, which work as stacks of digits.
//
// Each digit has a radix of its own, so three digits with 3, 5 and 7 possible values make a number
// below 105. That's under 7 bits, where three bit fields would take 8.

must only panic explicitly

// How many values a digit can have.
pub type Radix = u64 where it >= 1

// The limbs are the number's digits in base 2^64, lowest first. Zeros at the end change nothing.
pub data Number { limbs: List<u64> = [] }

// Makes `digit` the number's lowest digit.
pub fn Number.push(edit self, digit: u64, radix: Radix) {
  var carry = digit
  for edit limb in @limbs { (carry, limb) = multiply_add(limb, radix, carry) }
  if carry > 0 { @limbs.push(carry) }
}

// Removes the number's lowest digit, and returns it.
pub fn Number.pop(edit self, radix: Radix) -> u64 {
  var remainder = u64(0)
  for at in reverse 0..@limbs.size {
    (@limbs[at], remainder) = remainder.div_wide(@limbs[at], radix)
  }

  // Without this, every later digit would cost as many divisions as the first.
  if @limbs.last() == 0 { _ = @limbs.pop() }
  remainder
}

pub fn Number.is_zero(self) -> Bool { @limbs.all(limb => limb == 0) }

// How many bits it takes to write the number.
pub fn Number.bit_width(self) -> Size {
  top = @limbs.find_last_where(limb => limb > 0) else return 0
  64 * top + @limbs[top].bit_width()
}

// Returns the high and low halves of a * b + c, which always fits in 128 bits.
fn multiply_add(a: u64, b: u64, c: u64) -> (u64, u64) {
  low = a *% b +% c
  (a.mul_high(b) + u64(Int(low < c)), low)
}

// Pushes digits onto a number. It gathers as many as fit in one word before it touches the limbs.
pub type Writer {
  number: Number = Number {},

  // What the number would be if each digit had been its highest.
  largest: Number = Number {},
  gathered: u64 = 0,
  gathered_radix: Radix = 1,
} where gathered < gathered_radix

// A finished number, and the bits that it takes to write any number with the same radixes.
pub data Packed { number: Number, bits: Size }

pub fn Writer.new() -> Writer { Writer {} }

pub fn Writer.push(edit self, digit: u64, radix: Radix) {
  require digit < radix

  if @gathered_radix.checked_mul(radix) is some(product) {
    (@gathered, @gathered_radix) = (@gathered * radix + digit, product)
  } else {
    @flush()
    (@gathered, @gathered_radix) = (digit, radix)
  }
}

pub fn Writer.finish(take self) -> Packed {
  var writer = take self
  writer.flush()
  bits = writer.largest.bit_width()
  Packed { number: take writer.number, bits }
}

fn Writer.flush(edit self) {
  @number.push(@gathered, @gathered_radix)
  @largest.push(@gathered_radix - 1, @gathered_radix)
}
