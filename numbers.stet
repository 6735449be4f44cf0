// What the arithmetic needs of a number type, and how the usual types provide it.
import big { Integer }

// A number that can be added and subtracted. Each operation returns none if its answer doesn't fit.
//
// An integer type of limited range also gives `to_integer` and `from_integer`. They let a sum that
// overflows on the way be worked out again without limits, so that it's refused only if its answer
// doesn't fit.
pub trait Amount: Copy + Owned {
  zero() -> Self uses nothing
  plus(self, other: Self) -> Self? uses nothing
  minus(self, other: Self) -> Self? uses nothing
  to_integer(self) -> Integer? uses nothing { none }
  from_integer(_integer: Integer) -> Self? uses nothing { none }
}

// An Amount that can be multiplied by another of its type. Products get regrouped and their factors
// swapped, so `times` has to be associative and commutative, and distribute over `plus`.
pub trait Factor: Amount { times(self, other: Self) -> Self? uses nothing }

// An Amount that can be divided by another of its type. It returns none if there's no quotient.
pub trait Divisible: Amount { divided_by(self, other: Self) -> Self? uses nothing }

// Floats follow IEEE 754, so they give an infinity or a NaN and are never refused.
pub F64 is Amount, Factor, Divisible {
  fn zero() -> F64 { 0.0 }
  fn plus(self, other: F64) -> F64? { self + other }
  fn minus(self, other: F64) -> F64? { self - other }
  fn times(self, other: F64) -> F64? { self * other }
  fn divided_by(self, other: F64) -> F64? { self / other }
}

pub F32 is Amount, Factor, Divisible {
  fn zero() -> F32 { 0.0 }
  fn plus(self, other: F32) -> F32? { self + other }
  fn minus(self, other: F32) -> F32? { self - other }
  fn times(self, other: F32) -> F32? { self * other }
  fn divided_by(self, other: F32) -> F32? { self / other }
}

pub Integer is Amount, Factor, Divisible {
  fn zero() -> Integer { Integer.from_int(0) }
  fn plus(self, other: Integer) -> Integer? { @add(other) }
  fn minus(self, other: Integer) -> Integer? { @sub(other) }
  fn times(self, other: Integer) -> Integer? { @mul(other) }
  fn divided_by(self, other: Integer) -> Integer? { @div_rem_truncated(other)?.quotient }
}

pub Int is Amount, Factor, Divisible {
  fn zero() -> Int { 0 }
  fn plus(self, other: Int) -> Int? { @checked_add(other) }
  fn minus(self, other: Int) -> Int? { @checked_sub(other) }
  fn times(self, other: Int) -> Int? { @checked_mul(other) }
  fn divided_by(self, other: Int) -> Int? { @checked_div(other) }
  fn to_integer(self) -> Integer? { Integer.from_int(self) }
  fn from_integer(integer: Integer) -> Int? { integer.to_int() }
}

// A Decimal isn't a Factor, since the product of two would have to be rounded.
every Decimal is Amount {
  fn zero() -> Self { Self.units(0) }
  fn plus(self, other: Self) -> Self? { Self.units(try @units.checked_add(other.units)) }
  fn minus(self, other: Self) -> Self? { Self.units(try @units.checked_sub(other.units)) }
  fn to_integer(self) -> Integer? { Integer.from_int(@units) }
  fn from_integer(integer: Integer) -> Self? { Self.units(try integer.to_int()) }
}

// The other integer types share their arithmetic, which they do in an i128.
trait FixedWidth: Plain {
  widened(self) -> i128 uses nothing
  narrowed(wide: i128) -> Self? uses nothing
}

every FixedWidth is Amount {
  fn zero() -> Self { Self.narrowed(0) else panic("every integer type has a zero") }
  fn plus(self, other: Self) -> Self? { Self.narrowed(try @widened().checked_add(other.widened())) }

  fn minus(self, other: Self) -> Self? {
    Self.narrowed(try @widened().checked_sub(other.widened()))
  }

  fn to_integer(self) -> Integer? { Integer.from_i128(@widened()) }
  fn from_integer(integer: Integer) -> Self? { Self.narrowed(try integer.to_i128()) }
}

every FixedWidth is Factor {
  fn times(self, other: Self) -> Self? {
    Self.narrowed(try @widened().checked_mul(other.widened()))
  }
}

every FixedWidth is Divisible {
  fn divided_by(self, other: Self) -> Self? {
    (dividend, divisor) = (@widened(), other.widened())
    if divisor == 0 { return none }

    // Dividing the lowest i128 by -1 would overflow.
    Self.narrowed(if divisor == -1 { try dividend.checked_mul(-1) } else { dividend / divisor })
  }
}

pub u8 is FixedWidth {
  fn widened(self) -> i128 { self }
  fn narrowed(wide: i128) -> u8? { u8.of(wide) }
}

pub u16 is FixedWidth {
  fn widened(self) -> i128 { self }
  fn narrowed(wide: i128) -> u16? { u16.of(wide) }
}

pub u32 is FixedWidth {
  fn widened(self) -> i128 { self }
  fn narrowed(wide: i128) -> u32? { u32.of(wide) }
}

pub u64 is FixedWidth {
  fn widened(self) -> i128 { self }
  fn narrowed(wide: i128) -> u64? { u64.of(wide) }
}

pub i8 is FixedWidth {
  fn widened(self) -> i128 { self }
  fn narrowed(wide: i128) -> i8? { i8.of(wide) }
}

pub i16 is FixedWidth {
  fn widened(self) -> i128 { self }
  fn narrowed(wide: i128) -> i16? { i16.of(wide) }
}

pub i32 is FixedWidth {
  fn widened(self) -> i128 { self }
  fn narrowed(wide: i128) -> i32? { i32.of(wide) }
}

pub i128 is FixedWidth {
  fn widened(self) -> i128 { self }
  fn narrowed(wide: i128) -> i128? { wide }
}
