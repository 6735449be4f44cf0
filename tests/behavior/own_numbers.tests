// Sums, products, rows and roll-ups of number types that a caller defines.
import big { Integer }
import named_axes { Amount, Factor, NamedArray, Row, plan, sum_product }
import ./samples { vector }

// Its "sum" is the shorter of two distances, and its "product" is one after the other.
data Distance { km: F64 }

Distance is Amount, Factor {
  fn zero() -> Distance { Distance { km: F64.infinity() } }
  fn plus(self, other: Distance) -> Distance? { Distance { km: min(@km, other.km) } }
  fn minus(self, _other: Distance) -> Distance? { none }
  fn times(self, other: Distance) -> Distance? { Distance { km: @km + other.km } }
}

test "a number type of the caller's own finds the shortest route" {
  there = vector("stop", ["mill", "ford"], [3.0, 5.0]).map(km => Distance { km })
  onward = vector("stop", ["ford", "mill"], [1.0, 4.0]).map(km => Distance { km })
  expect sum_product([there, onward], over: ["stop"]).at([]).km == 6.0
}

// An integer type of the caller's own, which holds -9 to 9.
data Digit { number: Int }

fn digit(number: Int) -> Digit? {
  if number.abs() <= 9 { Digit { number } } else { none }
}

Digit is Amount, Factor {
  fn zero() -> Digit { Digit { number: 0 } }
  fn plus(self, other: Digit) -> Digit? { digit(@number + other.number) }
  fn minus(self, other: Digit) -> Digit? { digit(@number - other.number) }
  fn times(self, other: Digit) -> Digit? { digit(@number * other.number) }
  fn to_integer(self) -> Integer? { Integer.from_int(@number) }
  fn from_integer(integer: Integer) -> Digit? { digit(try integer.to_int()) }
}

test "an integer type of the caller's own is only refused if its answer doesn't fit" {
  digits = vector("x", ["a", "b", "c"], [8, 7, -9]).map(number => Digit { number })
  signs = vector("x", ["a", "b", "c"], [1, 0, -1]).map(number => Digit { number })
  expect digits.sum_over(["x"]).at([]).number == 6
  expect sum_product([digits], over: ["x"]).at([]).number == 6
  expect sum_product([digits, signs, signs], over: ["x"]).at([]).number == -1
  expect sum_product([digits, signs, digits, signs, signs], over: ["x"]) fails :overflow
  expect sum_product([digits, signs], over: ["x"]) fails :overflow
}

// The same as a Digit, but it gives neither `to_integer` nor `from_integer`.
data PlainDigit { number: Int }

fn plain_digit(number: Int) -> PlainDigit? { PlainDigit { number: (try digit(number)).number } }

PlainDigit is Amount {
  fn zero() -> PlainDigit { PlainDigit { number: 0 } }
  fn plus(self, other: PlainDigit) -> PlainDigit? { plain_digit(@number + other.number) }
  fn minus(self, other: PlainDigit) -> PlainDigit? { plain_digit(@number - other.number) }
}

test "a type that gives no integers is refused at the first partial sum that doesn't fit" {
  rising = vector("x", ["a", "b", "c"], [8, 7, -9]).map(number => PlainDigit { number })
  falling = vector("x", ["a", "b", "c"], [8, -9, 7]).map(number => PlainDigit { number })
  expect rising.sum_over(["x"]) fails :overflow
  expect falling.sum_over(["x"]).at([]).number == 6
}

test "rows and groups of a caller's own type are added up by its rules" {
  rows = [8, 7, -9].map(number => Row(["a"], Digit { number }))
  expect NamedArray.sum_rows(rows, :names(["x"])).values()[0].number == 6
  expect NamedArray.sum_rows(rows[..2], :names(["x"])) fails :overflow

  pairs: List<(Text, Text)> = [("a", "all"), ("b", "all"), ("c", "all")]
  digits = vector("x", ["a"], [Digit { number: -9 }])
  expect digits.roll_up("x", "x", pairs, unmatched: :fill(Digit { number: 8 })).values()[0].number
    == 7

  distances = vector("x", ["a", "b", "c"], [5.0, 3.0, 4.0]).map(km => Distance { km })
  expect distances.roll_up("x", "x", pairs).values()[0].km == 3.0
}

test "a caller's own zero only leaves labels out of a sum if it's an integer" {
  (few, many) = (vector("x", ["a"], [1]), vector("x", ["a", "b", "c"], [2, 1, 3]))
  digits = [few, many, many].map(array => array.map(number => Digit { number }))
  expect plan(digits, ["x"], :fill(Digit.zero())).largest_intermediate() == 1
  expect sum_product(digits, ["x"], :fill(Digit.zero())).at([]).number == 4

  legs = [few, many, many].map(array => array.map(km => Distance { km: F64(km) }))
  expect plan(legs, ["x"], :fill(Distance.zero())).largest_intermediate() == 3
  expect sum_product(legs, ["x"], :fill(Distance { km: 0.0 })).at([]).km == 2.0
}
