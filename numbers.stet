// What the arithmetic needs of a number type, and how the usual types provide it.
import big { Integer }

// A number that can be added and subtracted. Each operation returns none if its answer doesn't fit.
//
// An integer type of limited range also gives `to_integer` and `from_integer`. They let a sum that
// overflows on the way be worked out again without limits, so that it's refused only if its answer
// doesn't fit. They also show a product that its fill is zero.
pub trait Amount: Copy + Owned {
  zero() -> Self uses nothing
    claim if Self.range().is_exact() { result.whole() == 0 }

  plus(self, other: Self) -> Self? uses nothing
    claim is_exactly(result, @whole() + other.whole())

  minus(self, other: Self) -> Self? uses nothing
    claim is_exactly(result, @whole() - other.whole())

  to_integer(self) -> Integer? uses nothing {
    claim if Self.range().is_exact() { result is some(integer) and integer.value() == @whole() }

    none
  }

  from_integer(_integer: Integer) -> Self? uses nothing {
    claim is_exactly(result, _integer.value())

    none
  }

  // The built-in types of limited range give this too, since an i128 is far cheaper than an
  // Integer.
  internal as_i128(self) -> i128? uses nothing {
    claim if result is some(number) { number == @whole() }

    none
  }

  internal of_i128(number: i128) -> Self? uses nothing {
    claim is_exactly(result, number)

    Self.from_integer(Integer.from_i128(number))
  }

  // An F32 gives these two, so that its sums are kept in an F64. In its own type, a long sum would
  // lose most of each later term.
  internal as_f64(self) -> F64? uses nothing {
    claim if Self.range().is_exact() { result is none }

    none
  }

  internal of_f64(_number: F64) -> Self? uses nothing { none }

  // A built-in float gives a number to sort it by, which puts those nearest to zero first. Two
  // floats only tie if all their bits are the same.
  internal float_rank(self) -> u64? uses nothing {
    claim if Self.range().is_exact() { result is none }

    none
  }

  // Whether this is a zero, whose product with any finite value adds nothing to a sum. That isn't
  // known of a caller's own type, unless it's an integer.
  internal is_known_zero(self) -> Bool uses nothing {
    claim if Self.range().is_exact() { result == (@whole() == 0) }

    @to_integer() is some(integer) and integer.is_zero()
  }

  internal is_infinite_or_nan(self) -> Bool uses nothing {
    claim if Self.range().is_exact() { not result }

    false
  }

  // These two are only for claims. They say which whole numbers the type holds, and which of them a
  // value is. The claims ask nothing of a type that leaves them out.
  spec range() -> Range { :inexact }
  spec whole(self) -> Int {
    claim if Self.range().is_exact() { Self.range().has(result) }

    0
  }
}

// An Amount that can be multiplied by another of its type. Products get regrouped and their factors
// swapped, so `times` has to be associative and commutative, and distribute over `plus`.
pub trait Factor: Amount {
  times(self, other: Self) -> Self? uses nothing
    claim is_exactly(result, @whole() * other.whole())
}

// An Amount that can be divided by another of its type. It returns none if there's no quotient.
pub trait Divisible: Amount {
  divided_by(self, other: Self) -> Self? uses nothing
    claim if Self.range().is_exact() {
      if other.whole() == 0 { result is none } else { is_exactly(result, @whole() / other.whole()) }
    }
}

// An Amount that can be compared with another of its type. A NaN isn't at most anything, even
// itself, and nothing is at most a NaN. All other values have to be in one order, which may have
// ties.
pub trait Comparable: Amount {
  is_at_most(self, other: Self) -> Bool uses nothing
    claim if Self.range().is_exact() { result == (@whole() <= other.whole()) }
}

pub fn is_f32<T: Amount>() -> Bool {
  claim if result { not T.range().is_exact() }

  T.zero().as_f64() is not none
}

// Gives what `checked_mul` does, which is several times slower once a factor outgrows an Int.
pub inline fn i128_product(a: i128, b: i128) -> i128? {
  claim is_exactly(result, a * b)

  quick = if Int.of(a) is some(short) {
    product_by_halves(b, short)
  } else if Int.of(b) is some(short) {
    product_by_halves(a, short)
  } else {
    none
  }

  quick else a.checked_mul(b)
}

// Multiplies the high and low 64 bits apart. It may give up near the ends of an i128's range.
inline fn product_by_halves(long: i128, short: Int) -> i128? {
  claim if result is some(product) { product == long * short }

  low = Int.wrap(long)
  high = try Int(long >> 64).checked_sub(low >> 63)
  lower = i128(low) * i128(short)
  upper = try (try high.checked_mul(short)).checked_add(Int(lower >> 64))
  (i128(upper) << 64) + i128(u64.wrap(lower))
}

// The whole numbers that a type holds. A Decimal counts as its units, and a float is `:inexact`.
pub spec type Range = inexact | unlimited | between(Int, Int)

pub spec fn Range.is_exact(self) -> Bool { self is not :inexact }

pub spec fn Range.has(self, number: Int) -> Bool {
  if self is :between(lowest, highest) { lowest <= number <= highest } else { true }
}

// Whether an exact type gave the true answer, or none because that doesn't fit.
pub spec fn is_exactly<T: Amount>(given: T?, answer: Int) -> Bool {
  if not T.range().is_exact() { return true }
  if given is some(number) { number.whole() == answer } else { not T.range().has(answer) }
}

// Whether a type's `is_at_most` keeps the rules of Comparable. proved.stet shows that each built-in
// type's does.
pub spec fn is_ordered<T: Comparable>() -> Bool {
  every a: T {
    every b: T {
      (a.is_at_most(b) or b.is_at_most(a)) == (a.is_at_most(a) and b.is_at_most(b)) and every c: T {
        if a.is_at_most(b) and b.is_at_most(c) { a.is_at_most(c) }
      }
    }
  }
}

pub spec fn whole_at<T: Amount>(numbers: [T], at: Int) -> Int {
  if 0 <= at < numbers.size { numbers[at].whole() } else { 0 }
}

pub spec fn wholes_of<T: Amount>(numbers: [T]) -> [Int] { numbers.map(number => number.whole()) }

spec fn signed(bits: Size) -> Range { :between(-(1 << bits) / 2, (1 << bits) / 2 - 1) }

spec fn unsigned(bits: Size) -> Range { :between(0, (1 << bits) - 1) }

// Floats follow IEEE 754, so they give an infinity or a NaN and are never refused.
pub F64 is Amount, Factor, Divisible, Comparable {
  fn zero() -> F64 { 0.0 }
  fn plus(self, other: F64) -> F64? { self + other }
  fn minus(self, other: F64) -> F64? { self - other }
  fn times(self, other: F64) -> F64? { self * other }
  fn divided_by(self, other: F64) -> F64? { self / other }
  fn is_at_most(self, other: F64) -> Bool { self <= other }
  fn is_known_zero(self) -> Bool { self == 0.0 }
  fn is_infinite_or_nan(self) -> Bool { not @is_finite() }
  fn float_rank(self) -> u64? { @bits().rotate_left(1) }
}

pub F32 is Amount, Factor, Divisible, Comparable {
  fn zero() -> F32 { 0.0 }
  fn plus(self, other: F32) -> F32? { self + other }
  fn minus(self, other: F32) -> F32? { self - other }
  fn times(self, other: F32) -> F32? { self * other }
  fn divided_by(self, other: F32) -> F32? { self / other }
  fn is_at_most(self, other: F32) -> Bool { self <= other }
  fn is_known_zero(self) -> Bool { self == 0.0 }
  fn is_infinite_or_nan(self) -> Bool { not @is_finite() }
  fn float_rank(self) -> u64? { u64(@bits().rotate_left(1)) }
  fn as_f64(self) -> F64? { F64(self) }
  fn of_f64(number: F64) -> F32? { F32(number) }
}

pub Integer is Amount, Factor, Divisible, Comparable {
  fn zero() -> Integer { Integer.from_int(0) }
  fn plus(self, other: Integer) -> Integer? { @add(other) }
  fn minus(self, other: Integer) -> Integer? { @sub(other) }
  fn times(self, other: Integer) -> Integer? { @mul(other) }
  fn divided_by(self, other: Integer) -> Integer? { @div_rem_truncated(other)?.quotient }
  fn is_at_most(self, other: Integer) -> Bool { @compare(other) <= 0 }
  fn to_integer(self) -> Integer? { self }
  fn from_integer(integer: Integer) -> Integer? { integer }
  spec fn range() -> Range { :unlimited }
  spec fn whole(self) -> Int { @value() }
}

// A Decimal isn't a Factor, since the product of two would have to be rounded.
every Decimal is Amount {
  fn zero() -> Self { Self.units(0) }
  fn plus(self, other: Self) -> Self? { Self.units(try @units.checked_add(other.units)) }
  fn minus(self, other: Self) -> Self? { Self.units(try @units.checked_sub(other.units)) }
  fn to_integer(self) -> Integer? { Integer.from_int(@units) }
  fn from_integer(integer: Integer) -> Self? { Self.units(try integer.to_int()) }
  fn as_i128(self) -> i128? { i128(@units) }
  fn of_i128(number: i128) -> Self? { Self.units(try Int.of(number)) }
  spec fn range() -> Range { signed(64) }
  spec fn whole(self) -> Int { @units }
}

every Decimal is Comparable {
  fn is_at_most(self, other: Self) -> Bool { @units <= other.units }
}

pub Int is Amount, Factor, Divisible, Comparable {
  fn zero() -> Int { 0 }
  fn plus(self, other: Int) -> Int? { @checked_add(other) }
  fn minus(self, other: Int) -> Int? { @checked_sub(other) }
  fn times(self, other: Int) -> Int? { @checked_mul(other) }
  fn divided_by(self, other: Int) -> Int? { @checked_div(other) }
  fn is_at_most(self, other: Int) -> Bool { self <= other }
  fn to_integer(self) -> Integer? { Integer.from_int(self) }
  fn from_integer(integer: Integer) -> Int? { integer.to_int() }
  fn as_i128(self) -> i128? { i128(self) }
  fn of_i128(number: i128) -> Int? { Int.of(number) }
  spec fn range() -> Range { signed(64) }
  spec fn whole(self) -> Int { self }
}

pub i8 is Amount, Factor, Divisible, Comparable {
  fn zero() -> i8 { 0 }
  fn plus(self, other: i8) -> i8? { @checked_add(other) }
  fn minus(self, other: i8) -> i8? { @checked_sub(other) }
  fn times(self, other: i8) -> i8? { @checked_mul(other) }
  fn divided_by(self, other: i8) -> i8? { @checked_div(other) }
  fn is_at_most(self, other: i8) -> Bool { self <= other }
  fn to_integer(self) -> Integer? { Integer.from_i128(self) }
  fn from_integer(integer: Integer) -> i8? { i8.of(try integer.to_i128()) }
  fn as_i128(self) -> i128? { i128(self) }
  fn of_i128(number: i128) -> i8? { i8.of(number) }
  spec fn range() -> Range { signed(8) }
  spec fn whole(self) -> Int { self }
}

pub i16 is Amount, Factor, Divisible, Comparable {
  fn zero() -> i16 { 0 }
  fn plus(self, other: i16) -> i16? { @checked_add(other) }
  fn minus(self, other: i16) -> i16? { @checked_sub(other) }
  fn times(self, other: i16) -> i16? { @checked_mul(other) }
  fn divided_by(self, other: i16) -> i16? { @checked_div(other) }
  fn is_at_most(self, other: i16) -> Bool { self <= other }
  fn to_integer(self) -> Integer? { Integer.from_i128(self) }
  fn from_integer(integer: Integer) -> i16? { i16.of(try integer.to_i128()) }
  fn as_i128(self) -> i128? { i128(self) }
  fn of_i128(number: i128) -> i16? { i16.of(number) }
  spec fn range() -> Range { signed(16) }
  spec fn whole(self) -> Int { self }
}

pub i32 is Amount, Factor, Divisible, Comparable {
  fn zero() -> i32 { 0 }
  fn plus(self, other: i32) -> i32? { @checked_add(other) }
  fn minus(self, other: i32) -> i32? { @checked_sub(other) }
  fn times(self, other: i32) -> i32? { @checked_mul(other) }
  fn divided_by(self, other: i32) -> i32? { @checked_div(other) }
  fn is_at_most(self, other: i32) -> Bool { self <= other }
  fn to_integer(self) -> Integer? { Integer.from_i128(self) }
  fn from_integer(integer: Integer) -> i32? { i32.of(try integer.to_i128()) }
  fn as_i128(self) -> i128? { i128(self) }
  fn of_i128(number: i128) -> i32? { i32.of(number) }
  spec fn range() -> Range { signed(32) }
  spec fn whole(self) -> Int { self }
}

pub i128 is Amount, Factor, Divisible, Comparable {
  fn zero() -> i128 { 0 }
  fn plus(self, other: i128) -> i128? { @checked_add(other) }
  fn minus(self, other: i128) -> i128? { @checked_sub(other) }
  fn times(self, other: i128) -> i128? { @checked_mul(other) }

  fn divided_by(self, other: i128) -> i128? {
    // Dividing the lowest i128 by -1 would overflow.
    if other == 0 { none } else if other == -1 { @checked_mul(-1) } else { self / other }
  }

  fn is_at_most(self, other: i128) -> Bool { self <= other }
  fn to_integer(self) -> Integer? { Integer.from_i128(self) }
  fn from_integer(integer: Integer) -> i128? { integer.to_i128() }
  fn as_i128(self) -> i128? { self }
  fn of_i128(number: i128) -> i128? { number }
  spec fn range() -> Range { signed(128) }
  spec fn whole(self) -> Int { Int(self) }
}

pub u8 is Amount, Factor, Divisible, Comparable {
  fn zero() -> u8 { 0 }
  fn plus(self, other: u8) -> u8? { @checked_add(other) }
  fn minus(self, other: u8) -> u8? { @checked_sub(other) }
  fn times(self, other: u8) -> u8? { @checked_mul(other) }
  fn divided_by(self, other: u8) -> u8? { @checked_div(other) }
  fn is_at_most(self, other: u8) -> Bool { self <= other }
  fn to_integer(self) -> Integer? { Integer.from_i128(self) }
  fn from_integer(integer: Integer) -> u8? { u8.of(try integer.to_i128()) }
  fn as_i128(self) -> i128? { i128(self) }
  fn of_i128(number: i128) -> u8? { u8.of(number) }
  spec fn range() -> Range { unsigned(8) }
  spec fn whole(self) -> Int { self }
}

pub u16 is Amount, Factor, Divisible, Comparable {
  fn zero() -> u16 { 0 }
  fn plus(self, other: u16) -> u16? { @checked_add(other) }
  fn minus(self, other: u16) -> u16? { @checked_sub(other) }
  fn times(self, other: u16) -> u16? { @checked_mul(other) }
  fn divided_by(self, other: u16) -> u16? { @checked_div(other) }
  fn is_at_most(self, other: u16) -> Bool { self <= other }
  fn to_integer(self) -> Integer? { Integer.from_i128(self) }
  fn from_integer(integer: Integer) -> u16? { u16.of(try integer.to_i128()) }
  fn as_i128(self) -> i128? { i128(self) }
  fn of_i128(number: i128) -> u16? { u16.of(number) }
  spec fn range() -> Range { unsigned(16) }
  spec fn whole(self) -> Int { self }
}

pub u32 is Amount, Factor, Divisible, Comparable {
  fn zero() -> u32 { 0 }
  fn plus(self, other: u32) -> u32? { @checked_add(other) }
  fn minus(self, other: u32) -> u32? { @checked_sub(other) }
  fn times(self, other: u32) -> u32? { @checked_mul(other) }
  fn divided_by(self, other: u32) -> u32? { @checked_div(other) }
  fn is_at_most(self, other: u32) -> Bool { self <= other }
  fn to_integer(self) -> Integer? { Integer.from_i128(self) }
  fn from_integer(integer: Integer) -> u32? { u32.of(try integer.to_i128()) }
  fn as_i128(self) -> i128? { i128(self) }
  fn of_i128(number: i128) -> u32? { u32.of(number) }
  spec fn range() -> Range { unsigned(32) }
  spec fn whole(self) -> Int { self }
}

pub u64 is Amount, Factor, Divisible, Comparable {
  fn zero() -> u64 { 0 }
  fn plus(self, other: u64) -> u64? { @checked_add(other) }
  fn minus(self, other: u64) -> u64? { @checked_sub(other) }
  fn times(self, other: u64) -> u64? { @checked_mul(other) }
  fn divided_by(self, other: u64) -> u64? { @checked_div(other) }
  fn is_at_most(self, other: u64) -> Bool { self <= other }
  fn to_integer(self) -> Integer? { Integer.from_i128(self) }
  fn from_integer(integer: Integer) -> u64? { u64.of(try integer.to_i128()) }
  fn as_i128(self) -> i128? { i128(self) }
  fn of_i128(number: i128) -> u64? { u64.of(number) }
  spec fn range() -> Range { unsigned(64) }
  spec fn whole(self) -> Int { Int(self) }
}
