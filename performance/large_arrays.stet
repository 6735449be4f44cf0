// Checks what only large arrays in an optimized build can show. test/performance.sh runs this.
import big { Integer }
import named_axes { Amount, Axis, Comparable, Factor, NamedArray, Problem, sum_product }
import random
import tasks { Limits }
import ./checking { require_that, within_limits }
import ./samples { filled, numbered }

type Usd = Decimal(2)

// These have 52 million entries.
fn sales_axes() -> List<Axis> {
  [numbered("store", 500), numbered("product", 2000), numbered("week", 52)]
}

const sales_names: List<Text> = ["store", "product", "week"]

fn expect_near(title: Str, total: NamedArray<F32>, expected: F64, tolerance: F64) {
  found = F64(total.at([]))
  require_that((found - expected).abs() <= tolerance, "{title} is {found}, not {expected}")
}

fn check_long_sums() {
  sales = NamedArray(sales_axes(), List.filled_by(52_000_000, n => F32(n % 7)))
  prices = filled([sales.axis("product")], F32(2.5))
  expect_near("the number sold", sales.sum_over(sales_names), 155_999_994.0, 1560.0)
  expect_near("the revenue", sales.multiply(prices).sum_over(sales_names), 389_999_985.0, 3900.0)
  expect_near("the product", sum_product([sales, prices], sales_names), 389_999_985.0, 3900.0)
}

// The values that a call gives, or none if it's refused for an overflow.
fn values_of<T: Copy + Owned>(call: fn() -> NamedArray<T> fails Problem) -> List<T>? {
  array = call() catch :overflow { return none }
  copy array.values()
}

fn time_of<T: Copy + Owned>(call: fn() -> NamedArray<T> fails Problem) -> Duration {
  start = Clock.monotonic()
  _ = call() catch :overflow { return Clock.monotonic() - start }
  Clock.monotonic() - start
}

// Other work on the machine can slow any one call, so this goes by the best of a few.
fn expect_in_time<U: Copy + Owned, T: Copy + Owned>(
  title: Str,
  baseline: fn() -> NamedArray<U> fails Problem,
  call: fn() -> NamedArray<T> fails Problem,
  factor: Int = 10,
) {
  var usual = time_of(baseline), slow = time_of(call)
  for _ in 0..10 {
    if slow <= usual * factor { return }
    usual = min(usual, time_of(baseline))
    slow = min(slow, time_of(call))
  }

  require_that(slow <= usual * factor, "{title} took {slow}, against {usual} for its baseline")
}

fn check_overflowing_matrices() {
  (x, y, z) = (numbered("x", 1000), numbered("y", 1000), numbered("z", 1000))
  ints = [filled([x, y], 2000), filled([y, z], 2000)]
  narrow = [filled([x, y], i32(2000)), filled([y, z], i32(2000))]
  require_that(sum_product(ints, ["y"]) == filled([x, z], 4_000_000_000), "the Ints are wrong")
  require_that(values_of(() => sum_product(narrow, ["y"])) is none, "the i32s weren't refused")
  expect_in_time("the i32s", () => sum_product(ints, ["y"]), () => sum_product(narrow, ["y"]))
}

// A sum that fits needs the array and a copy in sorted order, which take 208 MB each.
fn check_overflowing_sum() {
  totals = [i32(40), i32(50)].map(
    value => within_limits(
      "a sum of i32s",
      Limits { memory: 2 * 416_000_000 },
      () => values_of(() => filled(sales_axes(), value).sum_over(sales_names)),
    )
  )

  require_that(totals[0] is some([2_080_000_000]) and totals[1] is none, "a sum of i32s is wrong")
}

// The labels of these are sorted, so that a call that fits has nothing to copy and is at its
// fastest.
fn sorted_axis(name: Str, size: Size) -> Axis {
  Axis(name, List.filled_by(size, n => n.zero_pad(4)))
}

// A matrix of zeros that ends with two other values, so that an overflow comes as late as it can.
fn ending_with<T: Amount>(rows: Size, columns: Size, last: T) -> NamedArray<T> {
  values = List.filled(rows * columns - 2, T.zero()) + [last, last]
  NamedArray([sorted_axis("x", rows), sorted_axis("y", columns)], values)
}

// Which arrays an overflowing product has.
type Operands =
  | one_array
  | own_axis
  | vector_by_matrix
  | matrix_by_vector
  | matrices
  | outer
  | mostly_dropped
  | large_partial_product
  | large_partial_vector

// The arrays of a product, and the names to sum over. It overflows if `most` ends its type's range.
fn product_of<T: Factor>(operands: Operands, most: T, two: T) -> (List<NamedArray<T>>, List<Text>) {
  (x, y, z) = (sorted_axis("x", 2000), sorted_axis("y", 2000), sorted_axis("z", 2000))
  large = ending_with(2000, 2000, most)
  match operands {
    :one_array => ([large], ["x", "y"])
    :own_axis => ([large, filled([x], T.zero())], ["x", "y"])
    :vector_by_matrix => ([filled([x], two), large], ["x"])
    :matrix_by_vector => ([large, filled([y], two)], ["y"])
    :matrices => ([ending_with(200, 8, most), filled([sorted_axis("y", 8), z], two)], ["y"])
    :outer => ([ending_with(2000, 1, most), filled([z], two)], [])
    :mostly_dropped => ([large, filled([Axis("x", ["1999"])], two)], ["x"])
    :large_partial_product => {
      (u, v) = (sorted_axis("u", 100), sorted_axis("v", 100))
      ([NamedArray.scalar(two), filled([u, v], most), filled([v, z], two)], ["v"])
    }
    :large_partial_vector => ([filled([x], most), filled([x], two), filled([x, y], two)], ["x"])
  }
}

fn check_overflowing_sums<T: Amount>(type_name: Str, most: T) {
  (ints, array) = (ending_with(2000, 2000, 1), ending_with(2000, 2000, most))
  choices: List<List<Text>> = [["y"], ["x", "y"]]
  for over in choices {
    title = "a sum of {type_name} over {over}"
    require_that(values_of(() => array.sum_over(over)) is none, "{title} wasn't refused")
    expect_in_time(title, () => ints.sum_over(over), () => array.sum_over(over))
  }
}

fn check_overflowing_products<T: Factor>(type_name: Str, most: T, two: T) {
  check_overflowing_sums(type_name, most)
  for operands in Operands.all {
    ((ints, over), (arrays, _)) = (product_of(operands, 1, 2), product_of(operands, most, two))
    order = if arrays.size == 3 { some([(0, 1), (3, 2)].list()) } else { none }
    title = "{operands.name} of {type_name}"
    is_refused = values_of(() => sum_product(arrays, over, :drop, order)) is none
    require_that(is_refused == (operands != :own_axis), "{title} has the wrong outcome")
    expect_in_time(
      title,
      () => sum_product(ints, over, :drop, order),
      () => sum_product(arrays, over, :drop, order),
    )
  }
}

// Each use of these takes a second at most. Work that went by labels times groups would take
// minutes.
fn ten_seconds_and(memory: Int) -> Limits { Limits { cpu: :total(10s), memory } }

fn weekly_sales() -> NamedArray<Int> {
  filled([numbered("product", 50_000), numbered("week", 52)], 1)
}

// Product n is in family n mod `families`.
fn family_pairs(products: Size, families: Size) -> List<(Text, Text)> {
  List.filled_by(products, n => ("{n}", "{n % families}"))
}

fn check_many_rows() {
  sales = weekly_sales()
  rows = sales.rows()
  built = within_limits(
    "building from rows",
    ten_seconds_and(300_000_000),
    () => NamedArray.from_rows(rows, :names(["product", "week"])),
  )
  require_that(built == sales, "the array wasn't built again from its rows")

  twice = rows + rows.reversed()
  summed = within_limits(
    "adding up rows",
    ten_seconds_and(800_000_000),
    () => NamedArray.sum_rows(twice, :whole(sales.axes)),
  )
  require_that(summed == sales.add(sales), "the rows weren't added up")
}

fn check_many_groups() {
  for families in [1, 2000, 50_000] {
    rolled = within_limits(
      "a roll-up into {families} families",
      ten_seconds_and(150_000_000),
      () => weekly_sales().roll_up("product", "family", family_pairs(50_000, families)),
    )

    expected = filled([numbered("family", families), numbered("week", 52)], 50_000 / families)
    require_that(rolled == expected, "the totals of {families} families are wrong")
  }
}

// All but the first of 200,001 products are filled in, for each of a million receipts.
fn check_many_fills<T: Amount + Equal>(stored: T, fill: T, expected: T) {
  rolled = within_limits("a roll-up with fills", ten_seconds_and(400_000_000), () => {
    sales = filled([numbered("product", 1), numbered("receipt", 1_000_000)], stored)
    sales.roll_up("product", "family", family_pairs(200_001, 1), unmatched: :fill(fill))
  })

  require_that(rolled.values() == List.filled(1_000_000, expected), "a filled total is wrong")
}

fn check_overflowing_groups<T: Amount>(type_name: Str, most: T) {
  (ints, array) = (ending_with(2000, 2000, 1), ending_with(2000, 2000, most))
  pairs = ints.axis("y").labels().map(label => (label, label.first_bytes(2).text()))
  title = "a roll-up of {type_name}"
  require_that(values_of(() => array.roll_up("y", "y", pairs)) is none, "{title} wasn't refused")
  expect_in_time(title, () => ints.roll_up("y", "y", pairs), () => array.roll_up("y", "y", pairs))
}

// Product n has (n + w) mod 50,000 in week w.
fn check_best_sellers() {
  (product, week) = (numbered("product", 50_000), numbered("week", 52))
  sales = NamedArray([product, week], List.filled_by(2_600_000, at => (at / 52 + at % 52) % 50_000))
  (most, sellers) = sales.largest_along("product")
  require_that(most == filled([week], 49_999), "the largest sales are wrong")
  require_that(
    sellers == NamedArray([week], List.filled_by(52, w => "{49_999 - w}")),
    "the best sellers are wrong",
  )

  time = time_of(() => sales.largest_along("product").0)
  require_that(time < 1s, "finding the best sellers took {time}")
}

// A sum over the weeks is at its very fastest, since they're last and sorted, and nothing is
// copied.
fn check_extremes_in_time<T: Comparable>(type_name: Str, number: fn(Int) -> T) {
  var rng = random.new(1)
  axes = [numbered("product", 20_000), sorted_axis("week", 52)]
  sales = NamedArray(axes, List.filled_by(20_000 * 52, _ => number(rng.below(1000))))
  for (name, factor) in [("product", 2), ("week", 6)] {
    title = "of {type_name} along {name}"
    over: List<Text> = [name]
    expect_in_time(
      "the largest {title}",
      () => sales.sum_over(over),
      () => sales.largest_along(name).0,
      factor,
    )
    expect_in_time(
      "the smallest {title}",
      () => sales.sum_over(over),
      () => sales.smallest_along(name).0,
      factor,
    )
  }
}

// A poor order does 225 billion multiplications here, where 135 million do.
fn check_many_scalars() {
  (scenario, day) = (numbered("scenario", 3), numbered("day", 5000))
  (customer, product) = (numbered("customer", 5000), numbered("product", 3000))
  matrices = [
    [scenario, day],
    [scenario, product],
    [scenario, customer],
    [customer, product],
    [customer, product],
  ].map(axes => filled(axes, 1.0))

  arrays = matrices + List.filled(6, NamedArray.scalar(1.0))
  totals = within_limits(
    "the product with scalars",
    Limits { cpu: :total(5s) },
    () => sum_product(arrays, over: ["scenario", "product"]),
  )

  require_that(totals == filled([day, customer], 9000.0), "the product with scalars is wrong")
}

fn main() {
  check_many_scalars()
  check_best_sellers()
  check_extremes_in_time("Int", n => n)
  check_extremes_in_time("F64", n => F64(n))
  check_extremes_in_time("Decimal", n => Usd.units(n))
  check_extremes_in_time("Integer", n => Integer.from_int(n))
  check_many_rows()
  check_many_groups()
  check_many_fills(2.0, -1.0, -199_998.0)
  check_many_fills(F32(2), F32(-1), F32(-199_998))
  check_many_fills(i32(-2_000_000_000), i32(20_000), i32(2_000_000_000))
  check_overflowing_groups("u8", u8.max_value())
  check_overflowing_groups("Decimal", Usd.units(Int.max_value()))
  check_long_sums()
  check_overflowing_sum()
  check_overflowing_matrices()
  check_overflowing_sums("Decimal", Usd.units(Int.max_value()))
  check_overflowing_products("u8", u8.max_value(), 2)
  check_overflowing_products("i32", i32.min_value(), 2)
  check_overflowing_products("Int", Int.min_value(), 2)
  check_overflowing_products("u64", u64.max_value(), 2)
}
