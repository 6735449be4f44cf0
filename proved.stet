// This file is only here for its proofs, and the package's users can't import it. Generic code is
// proved for the types that it's given, so this gives it some.
import big { Integer }
import ./axis { are_same_axes, has_distinct_names }
import ./named_axes {
  Axis, Extreme, NamedArray, RowAxes, UnknownLabel, Unmatched, Unpaired, plan, sum_product,
  values_under,
}
import ./network { is_valid_order }
import ./numbers { Amount, Comparable, Divisible, Factor, is_ordered }
import ./proofs/positions {
  Point, are_labels_of, are_on, count_of, is_inside, point_at, point_at_is_there, position_of,
  same_position_same_labels,
}
import ./proofs/true_totals { Table }

pub type Money = Decimal(2)

spec fn is_exact<T: Amount>() -> Bool { T.range().is_exact() }

// The claims on values ask nothing of a type that isn't exact, so none of these may opt out.
claim is_exact<i8>(), is_exact<i16>(), is_exact<i32>(), is_exact<Int>(), is_exact<i128>()
claim is_exact<u8>(), is_exact<u16>(), is_exact<u32>(), is_exact<u64>()
claim is_exact<Integer>(), is_exact<Money>()

// Likewise, the claims on the largest and smallest only compare the values of a type that's
// ordered.
claim is_ordered<F32>(), is_ordered<F64>()

// And a float's order is the usual one.
pub proof fn floats_are_compared_as_usual(a: F64, b: F64, c: F32, d: F32) {
  claim Comparable.is_at_most(a, b) == (a <= b) and Comparable.is_at_most(c, d) == (c <= d)
}

pub proof fn exact_types_are_ordered<T: Comparable>() {
  claim if T.range().is_exact() { is_ordered<T>() }
}

pub fn total_of_difference(
  a: NamedArray<Money>,
  b: NamedArray<Money>,
  over: [Text],
) -> NamedArray<Money> {
  a.subtract(b).sum_over(over)
}

pub fn largest_amounts(takings: NamedArray<Money>, name: Str) -> NamedArray<Money> {
  takings.largest_along(name).0
}

// This has each call proved for any number type that keeps the claims in numbers.stet.
pub fn use_every_call<T: Factor + Divisible + Comparable + Equal>(
  axes: [Axis],
  values: [T],
  names: [Text],
  unmatched: Unmatched<T>,
  row_axes: RowAxes,
  fill: T?,
  unknown: UnknownLabel,
  pairs: [(Text, Text)],
  unpaired: Unpaired,
) -> T {
  a = NamedArray(axes, values).reorder_axes(names).reorder_labels("x", names).rename_axis("x", "y")
  b = a.add(a, unmatched).subtract(a, unmatched).multiply(a, unmatched).divide(a, unmatched)
  _ = a.pick_labels("y", names, unmatched).pick("y", "z")
  _ = NamedArray.from_rows(a.rows(), row_axes, fill, unknown)
  _ = NamedArray.sum_rows(a.rows(), row_axes, fill, unknown)
  _ = a.roll_up("y", "z", pairs, unpaired, unmatched)
  _ = (a.largest_along("y"), a.smallest_along("y"))
  _ = plan([a, b], names, unmatched)
  sum_product([a, b], names, unmatched).sum_over(names).at([])
}

// With integers, every order of multiplication gives exactly the same result. If one order has an
// answer, then another has the same one, unless it needs an array that no list could hold.
pub proof fn every_order_agrees<T: Factor>(
  arrays: [NamedArray<T>],
  over: [Text],
  unmatched: Unmatched<T>,
  first: [(Int, Int)]?,
  second: [(Int, Int)]?,
) {
  require T.range().is_exact(), second is not some(pairs) or is_valid_order(pairs, arrays.size)
  claim if sum_product(arrays, over, unmatched, first) returns a
      and sum_product(arrays, over, unmatched, second) returns b {
    identical(a.table(none), b.table(none))
  }

  claim if sum_product(arrays, over, unmatched, first) returns _
      and sum_product(arrays, over, unmatched, second) fails problem {
    problem is :too_large
  }

  if sum_product(arrays, over, unmatched, first) returns a {
    // Every true total fits, so no other order can be refused for an overflow.
    all_values_fit(a)
    if sum_product(arrays, over, unmatched, second) returns b {
      same_entries_same_values(a.table(none), b.table(none))
    }
  }
}

proof fn all_values_fit<T: Amount>(array: NamedArray<T>) {
  require T.range().is_exact()
  claim every point: Point {
    if is_inside(array.axes, point) { T.range().has(array.table(none).at(point)) }
  }
}

proof fn same_entries_same_values(a: Table, b: Table) {
  require identical(a.axes, b.axes), has_distinct_names(a.axes)
  require a.values.size == count_of(a.axes), b.values.size == count_of(a.axes)
  require every point: Point {
    if is_inside(a.axes, point) { a.at(point) == b.at(point) }
  }

  claim a.values == b.values

  prove every at in 0..a.values.size { a.values[at] == b.values[at] } by {
    point_at_is_there(a.axes, at)
  }
}

// An array that's built from another's rows and axes is the same array.
pub proof fn rows_build_the_same_array<T: Copy + Owned>(array: NamedArray<T>) {
  claim not (NamedArray.from_rows(array.rows(), :whole(array.axes)) fails)
  claim if NamedArray.from_rows(array.rows(), :whole(array.axes)) returns built {
    identical(built.axes, array.axes) and identical(built.values(), array.values())
  }

  spec rows = array.rows()
  spec axes = array.axes
  prove every at, row in rows { are_on(axes, row.labels) } by { point_at_is_there(axes, at) }
  prove every point: Point {
    if is_inside(axes, point) {
      identical(values_under(rows, axes, point), [array.values()[position_of(axes, point)]])
    }
  } by {
    spec position = position_of(axes, point)
    prove every at, row in rows { are_labels_of(row.labels, axes, point) == (at == position) } by {
      point_at_is_there(axes, at)
      if at == position { same_position_same_labels(axes, point, point_at(axes, at)) }
    }

    // No row before or after that one has the point's labels.
    prove identical(rows, rows[..position] + [rows[position]] + rows[position + 1..])
    filter_none(rows[..position], row => are_labels_of(row.labels, axes, point))
    filter_none(rows[position + 1..], row => are_labels_of(row.labels, axes, point))
  }

  if NamedArray.from_rows(array.rows(), :whole(array.axes)) returns built {
    prove every at, value in built.values() { identical(value, array.values()[at]) } by {
      point_at_is_there(axes, at)
    }
  }
}

// With an exact type, no value along the axis is larger than the largest, or smaller than the
// smallest.
pub proof fn no_whole_is_beyond<T: Comparable>(array: NamedArray<T>, name: Str, point: Point) {
  require T.range().is_exact(), array.value_at(point) is not none

  claim if array.largest_along(name) returns found and array.value_at(point) is some(value) {
    found.0.value_at(point) is some(largest) and value.whole() <= largest.whole()
  }

  claim if array.smallest_along(name) returns found and array.value_at(point) is some(value) {
    found.0.value_at(point) is some(smallest) and value.whole() >= smallest.whole()
  }

  exact_types_are_ordered<T>()
  if point.get(name) is some(label) { prove identical(point.with_entry(name, label), point) }
}

// Reordering an array's axes or labels changes neither a largest or smallest value nor its label.
pub proof fn order_decides_no_extreme<T: Comparable>(
  a: NamedArray<T>,
  b: NamedArray<T>,
  name: Str,
  point: Point,
) {
  require is_ordered<T>(), are_same_axes(a.axes, b.axes)
  require every under: Point { identical(a.value_at(under), b.value_at(under)) }
  claim if a.largest_along(name) returns first and b.largest_along(name) returns second {
    identical(first.0.value_at(point), second.0.value_at(point))
      and first.1.value_at(point) == second.1.value_at(point)
  }

  claim if a.smallest_along(name) returns first and b.smallest_along(name) returns second {
    identical(first.0.value_at(point), second.0.value_at(point))
      and first.1.value_at(point) == second.1.value_at(point)
  }

  if a.largest_along(name) returns first and b.largest_along(name) returns second {
    only_one_extreme(a, b, name, :largest, first, second, point)
  }

  if a.smallest_along(name) returns first and b.smallest_along(name) returns second {
    only_one_extreme(a, b, name, :smallest, first, second, point)
  }
}

proof fn only_one_extreme<T: Comparable>(
  a: NamedArray<T>,
  b: NamedArray<T>,
  name: Str,
  extreme: Extreme,
  first: (NamedArray<T>, NamedArray<Text>),
  second: (NamedArray<T>, NamedArray<Text>),
  point: Point,
) {
  require is_ordered<T>(), are_same_axes(a.axes, b.axes)
  require every under: Point { identical(a.value_at(under), b.value_at(under)) }
  require a.has_extremes(name, extreme, first.0, first.1)
  require b.has_extremes(name, extreme, second.0, second.1)
  claim identical(first.0.value_at(point), second.0.value_at(point))
  claim first.1.value_at(point) == second.1.value_at(point)

  if first.1.value_at(point) is some(one) and second.1.value_at(point) is some(other) {
    // Each array has the other's answer, so the two tie, and neither label can be the later one.
    prove identical(first.0.value_at(point), b.value_at(point.with_entry(name, one)))
  }
}
