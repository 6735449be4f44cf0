import big { Integer }
import named_axes { Axis, Comparable, NamedArray, Problem }
import random { Rng }
import ./generators { random_array, scrambled, small_int }
import ./model { extreme_labels, model_of }
import ./samples { Usd, bit_axes, numbered, vector }

type Rate = Decimal(4)

fn drinks() -> NamedArray<Int> {
  axes = [Axis("region", ["north", "south"]), Axis("product", ["tea", "coffee", "rum"])]
  NamedArray(axes, [10, 20, 5, 40, 0, 15])
}

// The values and their labels, on one axis.
fn along<T: Copy + Owned>(
  axis: Axis,
  values: [T],
  labels: [Text],
) -> (NamedArray<T>, NamedArray<Text>) {
  (NamedArray([axis], values), NamedArray([axis], labels))
}

// A value and its label, with no axes.
fn alone<T: Copy + Owned>(value: T, label: Str) -> (NamedArray<T>, NamedArray<Text>) {
  (NamedArray.scalar(value), NamedArray<Text>.scalar(label))
}

test "the largest and the smallest come with their labels" {
  (region, product) = (drinks().axis("region"), drinks().axis("product"))
  expect drinks().largest_along("product") == along(region, [20, 40], ["coffee", "tea"])
  expect drinks().smallest_along("product") == along(region, [5, 0], ["rum", "coffee"])
  expect drinks().largest_along("region")
    == along(product, [40, 20, 15], ["south", "north", "south"])
}

test "an array with one axis gives two with none" {
  margins = vector<Usd>("store", ["leeds", "bath", "york"], [-2.50, -0.75, -9.00])
  expect margins.largest_along("store") == alone<Usd>(-0.75, "bath")
  expect margins.smallest_along("store") == alone<Usd>(-9.00, "york")
}

test "both results keep the other axes, and can be read, printed and picked from" {
  (store, quarter) = (Axis("store", ["leeds", "york"]), Axis("quarter", ["Q1", "Q2"]))
  axes = [store, Axis("product", ["tea", "rum"]), quarter]
  (values, labels) = NamedArray<F32>.new(axes, [1, 8, 5, 2, 7, 3, 4, 6]).largest_along("product")
  expect values == NamedArray<F32>.new([store, quarter], [5, 8, 7, 6])
  expect labels == NamedArray<Text>.new([store, quarter], ["rum", "tea", "tea", "rum"])
  expect labels.pick("store", "york") == NamedArray<Text>.new([quarter], ["tea", "rum"])
  expect labels.at([("quarter", "Q1"), ("store", "leeds")]) == "rum"
  expect "{labels}" == """
           quarter
    store       Q1   Q2
    leeds      rum  tea
    york       tea  rum
    """
}

fn tells_apart<T: Comparable + Equal>(low: T, high: T) -> Bool {
  (rising, falling) = (vector("x", ["a", "b"], [low, high]), vector("x", ["a", "b"], [high, low]))

  rising.largest_along("x") == alone(high, "b")
    and rising.smallest_along("x") == alone(low, "a")
    and falling.largest_along("x") == alone(high, "a")
    and falling.smallest_along("x") == alone(low, "b")
}

test "every number type is compared over its whole range" {
  expect tells_apart<i8>(-128, 127) and tells_apart(i16.min_value(), i16.max_value())
  expect tells_apart(i32.min_value(), i32.max_value())
  expect tells_apart(Int.min_value(), Int.max_value())
  expect tells_apart(i128.min_value(), i128.max_value())
  expect tells_apart(0, u8.max_value()) and tells_apart(0, u16.max_value())
  expect tells_apart(0, u32.max_value()) and tells_apart(0, u64.max_value())
  expect tells_apart(F32.min_value(), F32.max_value())
  expect tells_apart(F64.min_value(), F64.max_value())
  expect tells_apart(Usd.units(Int.min_value()), Usd.units(Int.max_value()))
  expect tells_apart<Rate>(0.0001, 0.0002)
}

test "numbers that a float couldn't tell apart are compared exactly" {
  expect tells_apart(9_007_199_254_740_992, 9_007_199_254_740_993)

  huge = Integer.from_int(10).pow(400)
  expect tells_apart(huge, huge.add_int(1)) and tells_apart(huge.neg().sub_int(1), huge.neg())
  expect tells_apart(huge.neg(), Integer.from_int(1))
}

test "an infinity is larger or smaller than any other float" {
  floats = vector("x", ["a", "b", "c"], [1.5, F64.infinity(), -F64.infinity()])
  expect floats.largest_along("x") == alone(F64.infinity(), "b")
  expect floats.smallest_along("x") == alone(-F64.infinity(), "c")
}

test "a tie goes to the label that's first in text order" {
  tied = vector("week", ["9", "10", "8", "11"], [7, 7, 2, 2])
  expect tied.largest_along("week") == alone(7, "10")
  expect tied.smallest_along("week") == alone(2, "11")
}

test "zeros of either sign tie, and each keeps its own sign" {
  zero = each(0.0, -0.0)
  zeros = vector("x", ["b", "a"], [-zero, zero])
  for (values, labels) in [zeros.largest_along("x"), zeros.smallest_along("x")] {
    expect values.at([]).bits() == zero.bits() and labels.at([]) == "a"
  }
}

test "a NaN is both the largest and the smallest of its own row, and of no other" {
  (product, at) = (Axis("product", ["tea", "coffee", "rum"]), each(0..3))
  var values: List<F64> = [F64.infinity(), 1.0, -F64.infinity(), 4.0, 5.0, 6.0]
  values[at] = F64.nan()
  array = NamedArray([numbered("region", 2), product], values)
  (largest, smallest) = (array.largest_along("product"), array.smallest_along("product"))
  expect largest.0.values()[0].is_nan() and smallest.0.values()[0].is_nan()
  expect largest.0.values()[1] == 6.0 and smallest.0.values()[1] == 4.0
  expect largest.1.values() == [product.labels()[at], "rum"]
  expect smallest.1.values() == [product.labels()[at], "tea"]
}

test "an unknown axis has no largest or smallest" {
  expect drinks().largest_along("week") fails :unknown_axis("week")
  expect drinks().smallest_along("week") fails :unknown_axis("week")
  expect NamedArray.scalar(1).largest_along("week") fails :unknown_axis("week")
}

test "an axis with no labels is refused by name, whatever the other axes have" {
  product = Axis("product", [])
  no_products = NamedArray<Int>.new([drinks().axis("region"), product], [])
  expect no_products.largest_along("product") fails :empty_axis("product")
  expect no_products.smallest_along("product") fails :empty_axis("product")

  (nothing, name) =
    (NamedArray<Int>.new([Axis("region", []), product], []), each("region", "product"))
  expect nothing.largest_along(name) fails problem and problem == :empty_axis(name)
  expect nothing.smallest_along(name) fails problem and problem == :empty_axis(name)
  expect "{Problem.empty_axis(name)}"
    == "the axis '{name}' has no labels, so it has no largest or smallest"
}

test "if only another axis has no labels, both results have no entries" {
  product = Axis("product", [])
  no_products = NamedArray<Int>.new([drinks().axis("region"), product], [])
  expect no_products.largest_along("region") == along<Int>(product, [], [])
  expect no_products.smallest_along("region") == along<Int>(product, [], [])

  // The other axes have more combinations than a list could hold.
  (values, labels) = NamedArray<Int>.new(bit_axes() + [product], []).largest_along("bit 0")
  expect values.axes == bit_axes()[1..] + [product] and labels.axes == values.axes
}

test "an axis's only label has both the largest and the smallest" {
  region = drinks().axis("region")
  tea = NamedArray([region, Axis("product", ["tea"])], [3, 4])
  expect tea.largest_along("product") == along(region, [3, 4], ["tea", "tea"])
  expect tea.smallest_along("product") == along(region, [3, 4], ["tea", "tea"])
}

fn extremes<T: Comparable>(
  array: NamedArray<T>,
  name: Str,
  is_largest: Bool,
) -> (NamedArray<T>, NamedArray<Text>) {
  if is_largest { array.largest_along(name) } else { array.smallest_along(name) }
}

// There are so few of these that a row often has a tie, or two different NaNs.
fn odd_float(edit rng: Rng) -> F64 {
  other_nan = F64.from_bits(0xfff8_0000_0000_0000)
  floats = [0.0, -0.0, 0.0, -0.0, 1.5, -1.5, F64.infinity(), -F64.infinity(), F64.nan(), other_nan]
  floats[rng.below(floats.size)]
}

fn check_against_model<T: Comparable + Ordered + Equal>(array: NamedArray<T>, bits: fn(T) -> u64) {
  (model, is_largest) = (model_of(array), each(true, false))
  for axis in array.axes {
    if axis.size() == 0 {
      expect extremes(array, axis.name, is_largest) fails :empty_axis(name) and name == axis.name
      continue
    }

    (values, labels) = extremes(array, axis.name, is_largest)
    expect values.axes == array.axes.filter(other => other != axis) and labels.axes == values.axes
    for key, label in model_of(labels).entries {
      expect label == extreme_labels(model, axis.name, key, is_largest).min()
      expect bits(model_of(values).entries[key])
        == bits(model.entries[(key + [(axis.name, label)]).sorted()])
    }
  }
}

test "the largest and smallest Ints agree with the model" (seed: u64) {
  var rng = random.new(seed)
  check_against_model(random_array(edit rng, true, small_int), n => u64.wrap(n))
}

test "the largest and smallest floats agree with the model, to the last bit" (seed: u64) {
  var rng = random.new(seed)
  array = random_array(edit rng, true, odd_float)
  check_against_model(array, x => x.bits())
  check_against_model(array.map(x => F32(x)), x => u64(x.bits()))
}

test "reordering changes neither a largest or smallest value nor its label" (seed: u64) {
  var rng = random.new(seed)
  (array, is_largest) = (random_array(edit rng, false, odd_float), each(true, false))
  for axis in array.axes {
    (values, labels) = extremes(array, axis.name, is_largest)
    again = extremes(scrambled(edit rng, array), axis.name, is_largest)
    expect model_of(again.0.map(x => x.bits())) == model_of(values.map(x => x.bits()))
    expect model_of(again.1) == model_of(labels)
  }
}
