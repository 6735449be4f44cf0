// Under a fill of zero, a label that some array lacks adds nothing to a total, so only the result
// is filled out.
import big { Integer }
import named_axes { Axis, Factor, NamedArray, Unmatched, plan, sum_product }
import random { Rng }
import tasks
import ./generators { permutations, random_array, random_names, random_order, small_int }
import ./samples { numbered, vector }

fn receipt_totals<T: Factor>(one: T, three: T) -> List<T> {
  tasks.isolated(limits: tasks.Limits { memory: 50_000_000 }, () => {
    axes = [numbered("receipt", 20_000), numbered("product", 10)]
    receipts = NamedArray(axes, List.filled(200_000, one))
    prices = NamedArray([numbered("product", 20_000)], List.filled(20_000, three))
    copy sum_product([receipts, prices], over: ["product"], :fill(T.zero())).values()
  })
}

test "receipts for a few products aren't filled out for the whole catalog when it's summed over" {
  expect receipt_totals(1, 3) == List.filled(20_000, 30)
  expect receipt_totals(1.0, 3.0) == List.filled(20_000, 30.0)
}

fn product_totals<T: Factor>(one: T, two: T, three: T) -> NamedArray<T> {
  tasks.isolated(limits: tasks.Limits { memory: 50_000_000 }, () => {
    receipt = numbered("receipt", 20_000)
    quantities = NamedArray([receipt, numbered("product", 10)], List.filled(200_000, one))
    prices = NamedArray([numbered("product", 20_000)], List.filled(20_000, three))
    weights = NamedArray([receipt], List.filled(20_000, two))
    sum_product([quantities, prices, weights], over: ["receipt"], :fill(T.zero()))
  })
}

test "receipts aren't filled out for the whole catalog when the product axis is kept" {
  totals = List.filled(10, 120_000) + List.filled(19_990, 0)
  expected = NamedArray([numbered("product", 20_000)], totals)
  expect product_totals(1, 2, 3) == expected
  expect product_totals(1.0, 2.0, 3.0) == expected.map(total => F64(total))
}

fn revenue_by_product(rum: F64, fill: F64) -> NamedArray<F64> {
  sales = NamedArray([Axis("region", ["north", "south"]), Axis("product", ["tea"])], [2.0, 3.0])
  prices = vector("product", ["rum", "tea"], [rum, 5.0])
  sum_product([sales, prices], over: ["region"], :fill(fill))
}

test "a kept label that an array lacks keeps its place, and has a plain zero" {
  totals = revenue_by_product(-7.0, fill: each(0.0, -0.0))
  expect totals == vector("product", ["tea", "rum"], [25.0, 0.0])
  expect totals.values()[1].bits() == 0
  expect revenue_by_product(-7.0, fill: 1.0).values() == [25.0, -14.0]

  infinite = revenue_by_product(F64.infinity(), fill: 0.0)
  expect infinite.values()[0] == 25.0 and infinite.values()[1].is_nan()
}

// The revenue of the north and of the south, where only the north has sales, and only of tea.
fn revenue(northern_rum: F64, fill: F64) -> List<F64> {
  sales = NamedArray([Axis("region", ["north"]), Axis("product", ["tea"])], [2.0])
  axes = [Axis("region", ["north", "south"]), Axis("product", ["tea", "rum"])]
  prices = NamedArray(axes, [3.0, northern_rum, 4.0, 6.0])
  copy sum_product([sales, prices], over: ["product"], :fill(fill)).values()
}

test "a kept axis is still filled, and any other fill counts on a summed one" {
  expect revenue(5.0, fill: 0.0) == [6.0, 0.0]
  expect revenue(5.0, fill: 1.0) == [11.0, 10.0]
}

test "an infinity or a NaN that meets a fill of zero gives NaN" {
  totals = revenue(each(F64.infinity(), -F64.infinity(), F64.nan()), fill: 0.0)
  expect totals[0].is_nan() and totals[1] == 0.0
}

// The total would be 1 if rum came last.
test "floats are added in the same order when a label is left out, however an array lists them" {
  amounts = vector("product", ["gin", "rum", "tea"], [1e16, 1.0, -1e16])
  ones = vector("product", ["gin", "rum", "tea", "wine"], [1.0, 1.0, 1.0, 1.0])
  reordered = amounts.reorder_labels("product", each(permutations(amounts.axes[0].labels())))
  expect sum_product([reordered, ones], over: ["product"], :fill(0.0)).values() == [0.0]
}

// A catalog has 2000 labels on "x". Each other array has a few of them, and a long axis too. No
// array here has more than 8000 entries, but one that was filled out along "x" would have millions.
fn is_summed_in_little_room<T: Factor + Equal>(edit rng: Rng, one: T) -> Bool {
  catalog = NamedArray([numbered("x", 2000)], List.filled(2000, one))
  few: List<Text> = ["7", "1999", "0", "not in the catalog"]
  var arrays = List.filled_by(1 + rng.below(3), _ => {
    x = Axis("x", few.filter(_ => rng.below(5) > 0))
    var axes = [x, numbered("long", 2000)].list()
    rng.shuffle(edit axes)
    NamedArray(axes, List.filled(x.size() * 2000, one))
  })

  arrays.insert(rng.below(arrays.size + 1), catalog)
  choices: List<List<Text>> = [["x"], ["x", "long"], ["long"]]
  over = choices[rng.below(choices.size)]
  order = if rng.below(2) == 0 { none } else { random_order(edit rng, arrays.size) }
  filled = tasks.isolated(
    limits: tasks.Limits { memory: 3 << 20 },
    () => some(sum_product(arrays, over, :fill(T.zero()), order)) catch :overflow { none },
  )

  dropped = sum_product(arrays, over, :drop, order) catch :overflow { return filled is none }
  if over.has("x") { return filled == dropped }
  labels = Set.of(arrays.flat_map(array => array.axis("x").labels().list())).keys()
  filled == dropped.pick_labels("x", labels, :fill(T.zero()))
}

test "no array of any type is filled out with zeros, along a summed axis or a kept one" (
  seed: u64,
) {
  var rng = random.new(seed)
  expect match rng.below(12) {
    0 => is_summed_in_little_room(edit rng, i8(1))
    1 => is_summed_in_little_room(edit rng, i16(1))
    2 => is_summed_in_little_room(edit rng, i32(1))
    3 => is_summed_in_little_room(edit rng, 1)
    4 => is_summed_in_little_room(edit rng, i128(1))
    5 => is_summed_in_little_room(edit rng, u8(1))
    6 => is_summed_in_little_room(edit rng, u16(1))
    7 => is_summed_in_little_room(edit rng, u32(1))
    8 => is_summed_in_little_room(edit rng, u64(1))
    9 => is_summed_in_little_room(edit rng, Integer.from_int(1))
    10 => is_summed_in_little_room(edit rng, F32(1))
    else => is_summed_in_little_room(edit rng, 1.0)
  }
}

fn zeros_on<T: Factor>(axis: Axis) -> NamedArray<T> {
  NamedArray([axis], List.filled(axis.size(), T.zero()))
}

// The arrays, with their labels already matched on the named axes.
fn matched_on<T: Factor>(
  arrays: [NamedArray<T>],
  names: [Text],
  unmatched: Unmatched<T>,
) -> List<NamedArray<T>> {
  axes = arrays.flat_map(array => array.axes).filter(axis => names.has(axis.name))
  arrays.map(array => {
    var matched = array
    for axis in axes {
      if array.has_axis(axis.name) { matched = matched.add(zeros_on(axis), unmatched) }
    }

    matched
  })
}

test "dropping the summed labels first doesn't change a plan under a fill of zero" (seed: u64) {
  var rng = random.new(seed)
  arrays = List.filled_by(1 + rng.below(6), _ => random_array(edit rng, true, small_int))
  over = random_names(edit rng, arrays)
  expect plan(arrays, over, :fill(0)) == plan(matched_on(arrays, over, :drop), over, :fill(0))
}

test "a plan under a fill of one counts every label, as if the ones were written out" (seed: u64) {
  var rng = random.new(seed)
  arrays = List.filled_by(1 + rng.below(6), _ => random_array(edit rng, true, small_int))
  over = random_names(edit rng, arrays)
  expect plan(arrays, over, :fill(1))
    == plan(matched_on(arrays, ["w", "x", "y", "z"], :fill(1)), over, :fill(0))
}

test "on the way to its result, a fill of zero builds just what dropping does" (seed: u64) {
  var rng = random.new(seed)
  arrays = List.filled_by(2 + rng.below(14), _ => random_array(edit rng, true, small_int))
  (over, last) = (random_names(edit rng, arrays), arrays.size - 2)
  expect plan(arrays, over, :fill(0)).steps.first_items(last).map(step => step.size)
    == plan(arrays, over, :drop).steps.first_items(last).map(step => step.size)
}

// These are mostly small whole numbers, so nothing is rounded.
fn usually_finite(edit rng: Rng) -> F64 {
  match rng.below(60) {
    0 => F64.infinity()
    1 => -F64.infinity()
    2 => F64.nan()
    else => F64(small_int(edit rng))
  }
}

fn are_alike(a: NamedArray<F64>, b: NamedArray<F64>) -> Bool {
  a.combine(b, (x, y) => x == y or (x.is_nan() and y.is_nan())).values().all(is_so => is_so)
}

test "any floats give the totals that they would if the zeros were written out" (seed: u64) {
  var rng = random.new(seed)
  arrays = List.filled_by(2 + rng.below(3), _ => random_array(edit rng, true, usually_finite))
  (over, order) = (random_names(edit rng, arrays), random_order(edit rng, arrays.size))
  expected = sum_product(matched_on(arrays, ["w", "x", "y", "z"], :fill(0.0)), over, :refuse, order)
  expect are_alike(sum_product(arrays, over, :fill(0.0), order), expected)

  narrow = arrays.map(array => array.map(value => F32(value)))
  expect are_alike(sum_product(narrow, over, :fill(0.0), order).map(value => F64(value)), expected)
}

test "a plan counts every label if a value isn't finite, since the product then fills them" {
  (price, size) = each((3.0, 2), (F64.infinity(), 5), (F64.nan(), 5))
  few = NamedArray([numbered("x", 2)], [1.0, 1.0])
  many = NamedArray([numbered("x", 5)], [3.0, 3.0, 3.0, 3.0, price])
  expect plan([few, many, few], ["x"], :fill(each(0.0, -0.0))).largest_intermediate() == size
}
