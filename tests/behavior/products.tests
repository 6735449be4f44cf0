import big { Integer }
import named_axes { Axis, NamedArray, Unmatched, plan, sum_product }
import random
import ./generators {
  all_orders, awkward_float, random_array, random_names, random_order, scrambled, shuffled,
  small_int, with_int_fill,
}
import ./model { model_of, sum_product_of }
import ./samples { bit_axes, numbered, ones, sales, vector }

test "prices times sales, summed over product, is the revenue of each region" {
  prices = vector("product", ["cocoa", "tea", "coffee"], [100, 1, 10])
  expect sum_product([prices, sales()], over: ["product"])
    == vector("region", ["north", "south"], [321, 654])
}

test "the result's axes and labels are in the order in which they first appear" {
  (x, y, z) =
    (vector("x", ["b", "a"], [1, 2]), vector("y", ["a"], [3]), vector("z", ["d", "c"], [5, 7]))
  expect sum_product([z, x, y], over: [], order: each(all_orders(3))) == z.multiply(x).multiply(y)
}

test "a product refuses what it can't make sense of" {
  tea = vector("product", ["tea"], [1])
  expect sum_product<Int>([], over: []) fails :no_arrays
  expect sum_product([sales()], over: ["year"]) fails :unknown_axis("year")
  expect sum_product([sales()], over: ["region", "region"]) fails :duplicate_axis("region")
  expect sum_product([sales(), tea], over: ["product"]) fails :unmatched_label("product", "coffee")
}

test "an order has to use each term exactly once" {
  orders: List<List<(Int, Int)>> = [
    [],
    [(0, 1)],
    [(0, 0), (2, 3)],
    [(0, 1), (1, 3)],
    [(0, 3), (1, 2)],
    [(-1, 1), (2, 3)],
    [(0, 1), (2, 3), (3, 4)],
  ]
  expect sum_product(
    [sales(), sales(), sales()],
    over: [],
    order: each(orders),
  ) fails :invalid_order
}

test "every order agrees with the model" (seed: u64, policy: Unmatched<i8>) {
  unmatched = with_int_fill(policy)
  var rng = random.new(seed)
  is_ragged = rng.below(2) == 0
  arrays = List.filled_by(1 + rng.below(4), _ => random_array(edit rng, is_ragged, small_int))
  over = random_names(edit rng, arrays)
  expected = sum_product_of(arrays.map(model_of), over, unmatched) else {
    expect sum_product(arrays, over, unmatched) fails :unmatched_label(_, _)
    return
  }

  answer = sum_product(arrays, over, unmatched)
  expect model_of(answer) == expected
  expect all_orders(arrays.size).all(order => sum_product(arrays, over, unmatched, order) == answer)
}

test "more arrays than are searched agree with the model" (seed: u64) {
  var rng = random.new(seed)
  arrays = List.filled_by(
    11 + rng.below(6),
    _ => random_array(edit rng, true, (edit from) => 1 + from.below(3)),
  )
  over = random_names(edit rng, arrays)
  expect model_of(sum_product(arrays, over, :fill(-2)))
    == sum_product_of(arrays.map(model_of), over, :fill(-2))
}

// Past ten arrays, an axis that's left with one label is set aside. An array may have other labels
// on it too, or none.
test "many arrays with single labels agree with the model" (seed: u64, policy: Unmatched<i8>) {
  unmatched: Unmatched<Int> = if policy is :fill(n) { :fill(n % 3) } else { with_int_fill(policy) }
  var rng = random.new(seed)
  arrays = List.filled_by(11 + rng.below(4), _ => {
    var axes = List<Axis>(), count = 1
    for name in shuffled(edit rng, ["u", "v", "w", "x", "y", "z"]) {
      if rng.below(3) > 0 { continue }
      labels: List<Text> = match rng.below(60) {
        _ if name == "z" => ["a", "b"]
        0 => []
        1..=5 => ["b", "a"]
        else => ["a"]
      }

      count *= labels.size
      axes.push(Axis(name, labels))
    }

    NamedArray(axes, List.filled_by(count, _ => 1 + rng.below(3)))
  })

  over = random_names(edit rng, arrays)
  order = if rng.below(2) == 0 { none } else { random_order(edit rng, arrays.size) }
  expected = sum_product_of(arrays.map(model_of), over, unmatched) else {
    expect sum_product(arrays, over, unmatched, order) fails :unmatched_label(_, _)
    return
  }

  product = sum_product(arrays, over, unmatched, order)
  expect model_of(product) == expected

  names = Set.of(arrays.flat_map(array => array.axes.map(axis => axis.name))).keys()
  kept = names.filter(name => not over.has(name))
  expect product.axes.map(axis => axis.name) == kept
  expect plan(arrays, over, unmatched, order).steps.last()?.axes == kept
}

test "any order of five to sixteen arrays agrees with the model" (seed: u64, is_filled: Bool) {
  unmatched: Unmatched<Int> = if is_filled { :fill(-2) } else { :refuse }
  var rng = random.new(seed)
  arrays = List.filled_by(
    5 + rng.below(12),
    _ => random_array(edit rng, is_filled, (edit from) => 1 + from.below(3)),
  )
  (over, order) = (random_names(edit rng, arrays), random_order(edit rng, arrays.size))
  expect model_of(sum_product(arrays, over, unmatched, order))
    == sum_product_of(arrays.map(model_of), over, unmatched)
}

test "a 3 by 70 array times a 70 by 500 one has the right sum under every label" {
  (x, y, z) = (numbered("x", 3), numbered("y", 70), numbered("z", 500))
  var rng = random.new(1)
  left = NamedArray([x, y], List.filled_by(3 * 70, _ => small_int(edit rng)))
  right = NamedArray([z, y], List.filled_by(500 * 70, _ => small_int(edit rng)))
  expect sum_product([left, right], over: ["y"]) == left.multiply(right).sum_over(["y"])
}

// In an i8 many partial products overflow, whether or not the answer does.
test "every order gives the true answer if it fits, and is refused if it doesn't" (seed: u64) {
  var rng = random.new(seed)
  values = [0, 0, 0, 0, 1, -1, 2, 12, -12, 127, -128]
  arrays = List.filled_by(
    3,
    _ => random_array(edit rng, true, (edit from) => values[from.below(values.size)]),
  )
  over = random_names(edit rng, arrays)
  expected = sum_product_of(arrays.map(model_of), over, :fill(12)) else panic("nothing is refused")
  narrow = arrays.map(array => array.map(value => i8(value)))
  for order in all_orders(3) {
    if expected.entries.all((_, value) => -128 <= value <= 127) {
      expect model_of(sum_product(narrow, over, :fill(12), order).map(value => Int(value)))
        == expected
    } else {
      expect sum_product(narrow, over, :fill(12), order) fails :overflow
    }
  }
}

// Partial products of these fit an Int, or only an i128, or neither.
test "Ints of any size give what unlimited integers do, if that fits" (seed: u64) {
  var rng = random.new(seed)
  values = [0, 0, 0, 0, 1, -1, 1 << 31, -(1 << 40), Int.max_value(), Int.min_value()]
  arrays = List.filled_by(
    2 + rng.below(3),
    _ => random_array(edit rng, true, (edit from) => values[from.below(values.size)]),
  )
  (over, order) = (random_names(edit rng, arrays), random_order(edit rng, arrays.size))
  fill = values[rng.below(values.size)]
  unlimited = arrays.map(array => array.map(Integer.from_int))
  expected = sum_product(unlimited, over, :fill(Integer.from_int(fill)))
  if expected.values().all(value => value.to_int() is not none) {
    expect sum_product(arrays, over, :fill(fill), order).map(Integer.from_int) == expected
  } else {
    expect sum_product(arrays, over, :fill(fill), order) fails :overflow
  }
}

test "huge terms that cancel give the same answer in every order" {
  huge = vector("x", ["a", "b", "c"], [Int.max_value(), Int.max_value(), 3])
  signs = vector("x", ["a", "b", "c"], [1, -1, 1])
  expect sum_product([huge, huge, signs], over: ["x"], order: each(all_orders(3))).values() == [9]
}

test "terms that cancel give their answer even if they're too large for an i128" {
  h = 1 << 62
  (same, opposite) = (vector("x", ["a", "b"], [h, h]), vector("x", ["a", "b"], [h, -h]))
  expect sum_product([same, same, opposite], ["x"], order: each(all_orders(3))).values() == [0]
}

test "unlimited integers never overflow" {
  huge = NamedArray.scalar(Integer.from_int(10).pow(30))
  expect sum_product([huge, huge], over: []).values() == [Integer.from_int(10).pow(60)]
}

// The proofs only cover exact types. These floats are small whole numbers, so nothing is rounded.
test "sums and products of floats agree with those of integers" (seed: u64) {
  var rng = random.new(seed)
  arrays = List.filled_by(1 + rng.below(4), _ => random_array(edit rng, true, small_int))
  floats = arrays.map(array => array.map(value => F64(value)))
  (over, own) = (random_names(edit rng, arrays), random_names(edit rng, arrays[..1]))
  expect sum_product(floats, over, :fill(2.0)).values()
    == sum_product(arrays, over, :fill(2)).values().map(value => F64(value))
  expect floats[0].sum_over(own).values()
    == arrays[0].sum_over(own).values().map(value => F64(value))
}

test "a sum or product of floats is infinite, and not refused, if it's too large" {
  most = vector("x", ["a", "b"], [F64.max_value(), F64.max_value()])
  expect most.sum_over(["x"]).values() == [F64.infinity()]
  expect sum_product([most, most], over: ["x"]).values() == [F64.infinity()]
}

test "reordering doesn't change a product of floats, even in its last bit" (seed: u64) {
  var rng = random.new(seed)
  arrays = List.filled_by(1 + rng.below(14), _ => random_array(edit rng, true, awkward_float))
  over = random_names(edit rng, arrays)
  first = sum_product(arrays, over, :fill(0.1))
  second = sum_product(
    arrays.map(array => scrambled(edit rng, array)),
    shuffled(edit rng, over),
    :fill(0.1),
  )
  expect model_of(second.map(x => x.bits())) == model_of(first.map(x => x.bits()))
}

test "a result with too many entries is refused before anything is built" {
  arrays = bit_axes().map(axis => ones([axis]))
  expect sum_product(arrays, over: []) fails :too_large
}

test "an invalid order is refused even if the result would be too large or empty" {
  size = each(0, 2)
  arrays = bit_axes().map(axis => ones([numbered(axis.name, size)]))
  expect sum_product(arrays, over: [], order: List.filled(69, (0, 1))) fails :invalid_order
}
