import named_axes { Axis, NamedArray, Problem, Unmatched }
import random
import ./generators { random_array, small_int, with_int_fill }
import ./model { Key, Model, keys_of, matched_labels, model_of, value_under }
import ./samples { Usd, bit_axes, numbered, sales, vector }

test "prices meet sales by product, whichever comes first and however the labels are ordered" {
  prices = vector("product", ["cocoa", "tea", "coffee"], [100, 1, 10])
  expect sales().multiply(prices) == NamedArray(sales().axes, [1, 20, 300, 4, 50, 600])
  expect prices.multiply(sales())
    == NamedArray(prices.axes + [sales().axis("region")], [300, 600, 1, 4, 20, 50])
}

test "axes with different names are spread along each other, even if their labels are alike" {
  differences = vector("x", ["a", "b"], [10, 20]).subtract(vector("y", ["a", "b"], [1, 2]))
  expect differences.values() == [9, 8, 19, 18]
  expect sales().add(NamedArray.scalar(10)).values() == [11, 12, 13, 14, 15, 16]
}

test "an unmatched label is refused by default, on either side" {
  (few, many) = (vector("x", ["a"], [1]), vector("x", ["a", "b"], [1, 2]))
  expect few.add(many) fails :unmatched_label("x", "b")
  expect many.add(few) fails :unmatched_label("x", "b")
  expect many.subtract(few) fails :unmatched_label("x", "b")
  expect many.multiply(few) fails :unmatched_label("x", "b")
  expect many.divide(few) fails :unmatched_label("x", "b")
  expect many.combine(few, (a, b) => a == b) fails :unmatched_label("x", "b")
}

test "unmatched labels can be dropped or filled" {
  (left, right) =
    (vector("x", ["a", "b", "c"], [1, 2, 3]), vector("x", ["d", "c", "b"], [40, 30, 20]))
  expect left.add(right, :drop) == vector("x", ["b", "c"], [22, 33])
  expect left.add(right, :fill(100)) == vector("x", ["a", "b", "c", "d"], [101, 22, 33, 140])
  expect left.add(vector("x", ["z"], [9]), :drop) == vector<Int>("x", [], [])
}

test "labels that only differ in case are unmatched, and `==` compares their order" {
  (upper, lower) = (vector("product", ["Tea"], [1]), vector("product", ["tea"], [2]))
  expect upper.add(lower) fails problem
    and "{problem}" == "only some arrays have the label 'Tea' on the axis 'product'"
  expect upper.add(lower, :fill(0)) == vector("product", ["Tea", "tea"], [1, 2])
  expect lower.add(upper, :fill(0)) == vector("product", ["tea", "Tea"], [2, 1])
  expect upper.add(lower, :fill(0)) != lower.add(upper, :fill(0))
}

test "an entry that neither array has is filled on both sides" {
  left = NamedArray([Axis("x", ["a"]), Axis("y", ["a"])], [1])
  right = NamedArray([Axis("x", ["b"]), Axis("y", ["b"])], [2])
  expect left.add(right, :fill(10)).values() == [11, 20, 20, 12]
}

test "an array with no entries is all fill" {
  empty = NamedArray<Int>.new([Axis("x", []), Axis("y", ["a", "b"])], [])
  expect empty.add(vector("x", ["c", "d"], [1, 2]), :fill(10)).values() == [11, 11, 12, 12]
}

test "arithmetic agrees with the model" (seed: u64, policy: Unmatched<i8>) {
  unmatched = with_int_fill(policy)
  var rng = random.new(seed)
  (left, right) = (random_array(edit rng, true, small_int), random_array(edit rng, true, small_int))
  (a, b) = (model_of(left), model_of(right))
  labels = matched_labels([a, b], unmatched) else {
    expect left.subtract(right, unmatched) fails :unmatched_label(_, _)
    return
  }

  pairs = Map.of(
    keys_of(labels),
    key => (key, (value_under(a, key, unmatched), value_under(b, key, unmatched))),
  )
  expect model_of(left.add(right, unmatched)) == applied(labels, pairs, (x, y) => x + y)
  expect model_of(left.subtract(right, unmatched)) == applied(labels, pairs, (x, y) => x - y)
  expect model_of(left.multiply(right, unmatched)) == applied(labels, pairs, (x, y) => x * y)
  if pairs.any((_, pair) => pair.1 == 0) {
    expect left.divide(right, unmatched) fails :division_by_zero
  } else {
    expect model_of(left.divide(right, unmatched)) == applied(labels, pairs, (x, y) => x / y)
  }
}

fn applied(
  labels: Map<Text, Set<Text>>,
  pairs: Map<Key, (Int, Int)>,
  operation: fn(Int, Int) -> Int,
) -> Model<Int> {
  Model {
    labels,
    entries: Map.of_pairs(pairs.map((key, pair) => (key, operation(pair.0, pair.1)))),
  }
}

test "an integer that doesn't fit is refused" {
  (lowest, minus_one) = (NamedArray.scalar(Int.min_value()), NamedArray.scalar(-1))
  expect lowest.add(minus_one) fails :overflow
  expect lowest.multiply(minus_one) fails :overflow
  expect lowest.divide(minus_one) fails :overflow
  expect NamedArray.scalar(u8(1)).subtract(NamedArray.scalar(u8(2))) fails :overflow
}

test "a float divided by zero is infinite" {
  expect NamedArray.scalar(1.0).divide(NamedArray.scalar(0.0)).values() == [F64.infinity()]
}

test "arrays of different types are combined, each with its own fill" {
  prices = vector<Usd>("product", ["tea", "rum"], [1.50, 9.00])
  counts = vector("product", ["cocoa", "tea"], [3, 2])
  costs = prices.combine(counts, (price, count) => price * count, :fill((Usd(1), 0)))
  expect costs == vector<Usd>("product", ["tea", "rum", "cocoa"], [3.00, 0.00, 3.00])
  expect costs.add(costs).map(cost => cost.units).values() == [600, 0, 600]
}

// This is README.md's recipe for money.
fn costs_of(prices: NamedArray<Usd>, counts: NamedArray<Int>) -> NamedArray<Usd> fails Problem {
  prices.combine(counts, (price, count) => {
    Usd.units(price.units.checked_mul(count) else fail Problem.overflow)
  })
}

test "money times a count is exact, or is refused as an overflow" {
  products: List<Text> = ["tea", "rum"]
  prices = vector<Usd>("product", products, [2.50, 1000.00])
  expect costs_of(prices, vector("product", products, [4, 3])).values() == [10.00, 3000.00]
  expect costs_of(prices, vector("product", products, [4, 100_000_000_000_000])) fails :overflow
}

data TooMany {}

test "an operation's own failure reaches the caller" {
  expect sales()
    .combine(sales(), (a, b) => if a + b > 3 { fail TooMany {} } else { a }) fails TooMany {}
}

test "a result with too many entries is refused before anything is built" {
  empty = NamedArray<Int>.new(bit_axes() + [numbered("x", 0)], [])
  expect empty.add(vector("x", ["a"], [1]), :fill(0)) fails :too_large
}
