// An F32 total is within one part in 100,000 of the sum of its terms' absolute values.
import named_axes { Axis, NamedArray, Row, sum_product }
import random { Rng }
import ./generators { random_names, random_order, scrambled, shuffled }
import ./samples { numbered }

test "a million tenths come to 100,000 as F32s" {
  axes = [numbered("x", 1000), numbered("y", 1000)]
  tenths = NamedArray(axes, List.filled(1_000_000, F32(0.1)))
  ones = tenths.map(_ => F32(1))
  expect (tenths.sum_over(["x", "y"]).at([]) - 100_000.0).abs() <= 1.0
  expect (sum_product([tenths, ones], over: ["x", "y"]).at([]) - 100_000.0).abs() <= 1.0
}

test "a million rows of a tenth come to 100,000 as F32s" {
  rows = List.filled(1_000_000, Row(["a"], F32(0.1)))
  expect (NamedArray.sum_rows(rows, :names(["x"])).values()[0] - 100_000.0).abs() <= 1.0
}

// Rounding errors pile up if the values are all the same, or if the first one dwarfs the others.
fn random_values(edit rng: Rng, count: Size) -> List<F32> {
  usual = F32(0.5 + rng.float())
  match rng.below(4) {
    0 => List.filled(count, usual)
    1 => List.filled_by(count, at => if at == 0 { usual * 4096.0 } else { usual / 8192.0 })
    2 => List.filled_by(count, _ => F32(0.5 + rng.float()))
    else => List.filled_by(count, _ => if rng.below(3) == 0 { -usual } else { usual })
  }
}

// Arrays on two long axes and two short ones. Some of them lack a label, for a fill to stand in.
fn long_arrays(edit rng: Rng, count: Size) -> List<NamedArray<F32>> {
  sizes = [("u", 1 + rng.below(150)), ("v", 1 + rng.below(150)), ("x", 2), ("y", 3)]
  List.filled_by(count, _ => {
    var axes = List<Axis>(), entries = 1
    for (name, size) in sizes {
      if rng.below(3) == 0 or entries > 2000 { continue }
      labels = if rng.below(8) == 0 { size - 1 } else { size }
      axes.push(numbered(name, labels))
      entries *= labels
    }

    NamedArray(axes, random_values(edit rng, entries))
  })
}

fn as_f64(array: NamedArray<F32>) -> NamedArray<F64> { array.map(value => F64(value)) }

fn absolute(array: NamedArray<F32>) -> NamedArray<F64> { array.map(value => F64(value).abs()) }

// F64s stand for the true totals, since at these sizes their error is under a millionth of this.
fn is_close(found: NamedArray<F32>, exact: NamedArray<F64>, scale: NamedArray<F64>) -> Bool {
  errors = as_f64(found).subtract(exact)
  errors
    .combine(scale, (error, size) => error.abs() <= size / 100_000.0)
    .values()
    .all(is_so => is_so)
}

test "any sum of F32s is close to the true total" (seed: u64) {
  var rng = random.new(seed)
  arrays = long_arrays(edit rng, 1)
  (array, over) = (arrays[0], random_names(edit rng, arrays))
  expect is_close(
    array.sum_over(over),
    as_f64(array).sum_over(over),
    absolute(array).sum_over(over),
  )
}

test "any roll-up of F32s is close to the true total, however many of its terms are fills" (
  seed: u64,
) {
  var rng = random.new(seed)
  stored = rng.below(5000)
  array = NamedArray([numbered("x", stored)], random_values(edit rng, stored))
  pairs = numbered("x", 10_000).labels().map(label => (label, "{rng.below(2)}"))
  fill = F32(0.1)
  expect is_close(
    array.roll_up("x", "x", pairs, unmatched: :fill(fill)),
    as_f64(array).roll_up("x", "x", pairs, unmatched: :fill(F64(fill))),
    absolute(array).roll_up("x", "x", pairs, unmatched: :fill(F64(fill))),
  )
}

test "any product of up to ten arrays of F32s is close to the true total" (seed: u64) {
  var rng = random.new(seed)
  arrays = long_arrays(edit rng, 1 + rng.below(10))
  over = random_names(edit rng, arrays)
  order = if rng.below(2) == 0 { none } else { random_order(edit rng, arrays.size) }
  fill = F32(0.1)
  expect is_close(
    sum_product(arrays, over, :fill(fill), order),
    sum_product(arrays.map(as_f64), over, :fill(F64(fill))),
    sum_product(arrays.map(absolute), over, :fill(F64(fill))),
  )
}

test "reordering doesn't change a long total of F32s, even in its last bit" (seed: u64) {
  var rng = random.new(seed)
  arrays = long_arrays(edit rng, 1 + rng.below(3))
  over = random_names(edit rng, arrays)
  first = sum_product(arrays, over, :fill(0.1))
  moved = arrays.map(array => scrambled(edit rng, array))
  second = sum_product(moved, shuffled(edit rng, over), :fill(0.1))
  expect first.combine(second, (a, b) => a.bits() == b.bits()).values().all(is_same => is_same)
}

test "an infinity or a NaN spreads through a long total of F32s" {
  (infinity, x) = (F32.infinity(), numbered("x", 100))
  ones = NamedArray([x], List.filled(100, F32(1)))
  (a, b, expected) = each(
    (infinity, F32(1), "Infinity"),
    (-infinity, -infinity, "-Infinity"),
    (infinity, -infinity, "NaN"),
    (F32(1), F32.nan(), "NaN"),
    (F32.max_value(), F32.max_value(), "Infinity"),
  )
  array = NamedArray([x], List.filled_by(100, at => match at {
    0 => a
    50 => b
    else => F32(1)
  }))

  expect "{array.sum_over(["x"]).at([])}" == expected
  expect "{sum_product([array, ones], over: ["x"]).at([])}" == expected
}
