import big { Nat }

test "three digits make the number that was worked out by hand" {
  var writer = Writer.new()
  writer.push(2, 3)
  writer.push(4, 5)
  writer.push(1, 7)
  expect writer.finish() == Packed { number: Number { limbs: [(2 * 5 + 4) * 7 + 1] }, bits: 7 }
}

test "a digit with one possible value takes no room" {
  var writer = Writer.new()
  for _ in 0..100 { writer.push(0, 1) }
  expect writer.finish().bits == 0
}

test "the largest digits carry into new limbs" {
  var number = Number {}
  for _ in 0..4 { number.push(u64.max_value() - 1, u64.max_value()) }
  expect number.bit_width() == 256
  for _ in 0..4 { expect number.pop(u64.max_value()) == u64.max_value() - 1 }
  expect number.is_zero()
}

test "digits agree with plain big integers, and come back out" (draws: List<(u64, Radix)>) {
  var writer = Writer.new(), expected = Nat.zero(), largest = Nat.zero()
  for (draw, radix) in draws {
    writer.push(draw % radix, radix)
    expected = expected.mul(Nat.from_u64(radix)).add(Nat.from_u64(draw % radix))
    largest = largest.mul(Nat.from_u64(radix)).add(Nat.from_u64(radix - 1))
  }

  var packed = writer.finish()
  expect Nat.from_limbs(packed.number.limbs) == expected
  expect packed.bits == largest.bit_length()
  for (draw, radix) in reverse draws { expect packed.number.pop(radix) == draw % radix }
  expect packed.number.is_zero()
}
