import ./tests/behavior/samples { Usd }

fn exact<T: Amount>(number: T) -> Integer { number.to_integer() else panic("not an integer") }

fn round_trip<T: Amount>(number: T) -> T? { T.from_integer(exact(number)) }

// Whether each operation gives the unlimited answer if that fits, and none if it doesn't.
fn is_exact<T: Factor + Divisible + Equal>(a: T, b: T) -> Bool {
  (x, y) = (exact(a), exact(b))
  quotient = if x.divided_by(y) is some(whole) { T.from_integer(whole) } else { none }

  round_trip(a) == a
    and a.as_i128() == x.to_i128()
    and (x.add(y).to_i128() is not some(sum) or T.of_i128(sum) == a.plus(b))
    and exact(T.zero()).is_zero()
    and a.plus(b) == T.from_integer(x.add(y))
    and a.minus(b) == T.from_integer(x.sub(y))
    and a.times(b) == T.from_integer(x.mul(y))
    and a.divided_by(b) == quotient
}

test "unsigned arithmetic is exact or refused" (a: (u8, u16, u32, u64), b: (u8, u16, u32, u64)) {
  expect is_exact(a.0, b.0) and is_exact(a.1, b.1) and is_exact(a.2, b.2) and is_exact(a.3, b.3)
}

test "signed arithmetic is exact or refused" (a: (i8, i16, i32, Int), b: (i8, i16, i32, Int)) {
  expect is_exact(a.0, b.0) and is_exact(a.1, b.1) and is_exact(a.2, b.2) and is_exact(a.3, b.3)
}

test "an i128 is exact or refused at the ends of its range" {
  lowest: i128 = -170_141_183_460_469_231_731_687_303_715_884_105_728
  ends = [lowest, -1, 0, 2, -(lowest + 1)]
  expect is_exact(each(ends), each(ends))
}

test "a product of i128s is exact or refused" (high: Int, low: u64, short: Int, shift: u8) {
  long = ((i128(high) << 64) + i128(low)) >> Int(shift % 128)
  expected = exact(long).mul(exact(short)).to_i128()
  expect i128_product(long, i128(short)) == expected and i128_product(i128(short), long) == expected
}

test "a product of i128s is exact or refused where its halves meet, and at the ends of its range" {
  powers = [0, 1, 62, 63, 64, 65, 126].map(bits => i128(1) << bits)
  edges = powers.flat_map(power => [power - 1, power, power + 1, -power - 1, -power, -power + 1])
    + [i128.min_value(), i128.max_value()]
  for a in edges {
    for b in edges {
      expect i128_product(a, b) == exact(a).mul(exact(b)).to_i128()
    }
  }
}

test "an integer quotient is rounded toward zero" {
  expect Divisible.divided_by(-7, 2) == -3
  expect Divisible.divided_by(7, 0) is none
}

// Zero, and then the sum, difference, product and quotient.
fn answers<T: Factor + Divisible>(a: T, b: T) -> List<T?> {
  [T.zero(), a.plus(b), a.minus(b), a.times(b), a.divided_by(b)]
}

test "floats and unlimited integers have their usual arithmetic" {
  expect answers(6.0, 1.5) == [0.0, 7.5, 4.5, 9.0, 4.0]
  expect answers(F32(6), F32(1.5)) == [F32(0), F32(7.5), F32(4.5), F32(9), F32(4)]
  expect answers(Integer.from_int(-7), Integer.from_int(2))
    == [0, -5, -9, -14, -3].map(n => some(Integer.from_int(n)))
}

test "floats are never refused" {
  expect Divisible.divided_by(1.0, 0.0) == F64.infinity()
  expect Factor.times(F64.max_value(), 2.0) == F64.infinity()
}

test "a Decimal adds and subtracts by its units" {
  (price, discount): (Usd, Usd) = (2.50, 0.75)
  expect Amount.plus(price, discount) == Usd.units(325)
  expect Amount.minus(price, discount) == Usd.units(175)
  expect round_trip(price) == price
  expect Amount.plus(price, Usd.units(Int.max_value())) is none
}
