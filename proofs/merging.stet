// Why a total stays the same when some of its tables are merged into one, in whatever order that's
// done. These definitions are only for claims.
import ../axis { Axis, are_same_axes, has_distinct_names, labels_within, names_axis }
import ./positions { Point, count_of, count_within, is_inside, position_of }
import ./true_totals {
  Table, apart, extends, product_at, same_labels_same_product, total_at, total_in_any_order,
  total_of_terms,
}

// What's left in the place of a table that has been merged.
pub spec fn one() -> Table { Table { axes: [], values: [1], fill: 0 } }

// Whether any of the tables has an axis.
pub spec fn is_held(tables: [Table], name: Str) -> Bool {
  any table in tables { names_axis(table.axes, name) }
}

// Whether some axes are among the matched ones, with none twice.
pub spec fn is_selection(axes: [Axis], matched: [Axis]) -> Bool {
  has_distinct_names(axes) and every axis in axes {
    any other in matched { identical(other, axis) }
  }
}

// The axes that some tables have, and that the one they were merged into doesn't.
pub spec fn lost_axes(group: [Table], merged: Table, matched: [Axis]) -> [Axis] {
  matched.filter(axis => is_held(group, axis.name) and not names_axis(merged.axes, axis.name))
}

// Whether a table is the product of a group, summed over the axes that it has lost.
pub spec fn is_merge(merged: Table, group: [Table], matched: [Axis]) -> Bool {
  is_selection(merged.axes, matched)
    and (every axis in merged.axes { is_held(group, axis.name) })
    and merged.has_totals(group, lost_axes(group, merged, matched))
}

pub spec fn still_to_sum(tables: [Table], summed: [Axis]) -> [Axis] {
  summed.filter(axis => is_held(tables, axis.name))
}

// Whether finishing the work on some tables would give the originals' totals.
pub spec fn stand_for(tables: [Table], originals: [Table], kept: [Axis], summed: [Axis]) -> Bool {
  opaque

  every point: Point {
    if is_inside(kept, point) {
      total_at(tables, still_to_sum(tables, summed), point) == total_at(originals, summed, point)
    }
  }
}

// Selections with the same names only differ in their order.
pub proof fn same_selection(a: [Axis], b: [Axis], matched: [Axis]) {
  require has_distinct_names(matched), is_selection(a, matched), is_selection(b, matched)
  require every name: Text { names_axis(a, name) == names_axis(b, name) }
  claim are_same_axes(a, b)

  prove every axis in a {
    names_axis(b, axis.name) and any other in b { identical(other, axis) }
  }

  prove every axis in b {
    names_axis(a, axis.name) and any other in a { identical(other, axis) }
  }
}

pub proof fn both_selections(a: [Axis], b: [Axis], matched: [Axis]) {
  require is_selection(a, matched), is_selection(b, matched)
  require every axis in a { not names_axis(b, axis.name) }
  claim is_selection(a + b, matched)
  claim every name: Text {
    names_axis(a + b, name) == (names_axis(a, name) or names_axis(b, name))
  }
}

pub proof fn selection_fits(axes: [Axis], matched: [Axis]) {
  require is_selection(axes, matched), count_of(matched) > 0
  claim 0 < count_of(axes) <= count_of(matched)

  count_within(axes, matched)
}

// It doesn't matter in which order the lost axes were summed.
pub proof fn totals_are_merge(merged: Table, group: [Table], lost: [Axis], matched: [Axis]) {
  require has_distinct_names(matched),
    is_selection(merged.axes, matched),
    is_selection(lost, matched)
  require every axis in merged.axes { is_held(group, axis.name) }
  require every axis in matched {
    names_axis(lost, axis.name)
      == (is_held(group, axis.name) and not names_axis(merged.axes, axis.name))
  }

  require merged.has_totals(group, lost)
  claim is_merge(merged, group, matched)

  spec listed = lost_axes(group, merged, matched)
  same_selection(lost, listed, matched)
  prove every point: Point {
    total_at(group, lost, point) == total_at(group, listed, point)
  } by {
    total_in_any_order(group, lost, listed, point)
  }
}

// Tables that have none of the summed axes can be taken outside the sum.
proof fn factor_out(tables: [Table], rest: [Table], group: [Table], summed: [Axis], point: Point) {
  require every other: Point {
    product_at(tables, other) == product_at(rest, other) * product_at(group, other)
  }

  require every axis in summed { not is_held(rest, axis.name) }
  decreases summed.size
  claim total_at(tables, summed, point) == product_at(rest, point) * total_at(group, summed, point)

  if summed.first() is some(first) {
    prove every label in first.labels() {
      total_at(tables, summed[1..], point.with_entry(first.name, label))
        == product_at(rest, point)
          * total_at(group, summed[1..], point.with_entry(first.name, label))
    } by {
      factor_out(tables, rest, group, summed[1..], point.with_entry(first.name, label))
      same_labels_same_product(rest, point, point.with_entry(first.name, label))
    }

    sum_scaled(
      first.labels(),
      product_at(rest, point),
      label => total_at(group, summed[1..], point.with_entry(first.name, label)),
      label => total_at(tables, summed[1..], point.with_entry(first.name, label)),
    )
  }
}

// The inner sums can be done first.
proof fn inner_sums_first(
  before: [Table],
  after: [Table],
  outer: [Axis],
  inner: [Axis],
  point: Point,
) {
  require has_distinct_names(outer)
  require every filled: Point {
    if extends(filled, point, outer) {
      product_at(after, filled) == total_at(before, inner, filled)
    }
  }

  decreases outer.size
  claim total_at(after, outer, point) == total_at(before, outer + inner, point)

  if outer.first() is some(first) {
    prove every label in first.labels() {
      total_at(after, outer[1..], point.with_entry(first.name, label))
        == total_at(before, outer[1..] + inner, point.with_entry(first.name, label))
    } by {
      inner_sums_first(before, after, outer[1..], inner, point.with_entry(first.name, label))
    }
  }
}

// Whether some tables are those of `rest` and those of `group`, as far as a product can tell.
pub spec fn is_split(tables: [Table], rest: [Table], group: [Table]) -> Bool {
  (every point: Point {
    product_at(tables, point) == product_at(rest, point) * product_at(group, point)
  })
    and every name: Text {
      is_held(tables, name) == (is_held(rest, name) or is_held(group, name))
    }
}

pub proof fn take_out(tables: [Table], at: Int) {
  require 0 <= at < tables.size
  claim is_split(tables, tables.with_item_at(at, one()), [tables[at]])

  prove every point: Point {
    product_at(tables, point)
      == product_at(tables.with_item_at(at, one()), point) * product_at([tables[at]], point)
  } by {
    product_without(tables, at, point)
  }
}

proof fn product_without(tables: [Table], at: Int, point: Point) {
  require 0 <= at < tables.size
  claim product_at(tables, point)
    == product_at(tables.with_item_at(at, one()), point) * tables[at].at(point)

  if at < tables.size - 1 { product_without(tables[..tables.size - 1], at, point) }
}

pub proof fn take_out_two(tables: [Table], left: Int, right: Int) {
  require 0 <= left < tables.size, 0 <= right < tables.size, left != right
  claim is_split(tables, tables.with_item_at(left, one()).with_item_at(right, one()), [
    tables[left],
    tables[right],
  ])

  take_out(tables, left)
  take_out(tables.with_item_at(left, one()), right)
  prove every point: Point {
    product_at([tables[left], tables[right]], point)
      == product_at([tables[left]], point) * product_at([tables[right]], point)
  }
}

// A group can be merged if the axes that it loses are to be summed, and no other table has them.
pub proof fn merging_keeps_totals(
  before: [Table],
  after: [Table],
  rest: [Table],
  group: [Table],
  merged: Table,
  originals: [Table],
  kept: [Axis],
  summed: [Axis],
) {
  require has_distinct_names(kept + summed), is_merge(merged, group, kept + summed)
  require is_split(before, rest, group), is_split(after, rest, [merged])
  require every name: Text {
    if is_held(group, name) and not names_axis(merged.axes, name) {
      not names_axis(kept, name) and not is_held(rest, name)
    }
  }

  require stand_for(before, originals, kept, summed)
  claim stand_for(after, originals, kept, summed)

  spec matched = kept + summed
  spec outer = still_to_sum(after, summed)
  spec inner = lost_axes(group, merged, matched)
  apart(kept, summed)
  prove every name: Text { is_held([merged], name) == names_axis(merged.axes, name) }
  prove is_selection(outer, summed) and is_selection(still_to_sum(before, summed), summed)
  prove is_selection(inner, summed)
  prove every name: Text {
    names_axis(outer, name) == (names_axis(summed, name) and is_held(after, name))
  }

  same_selection(outer + inner, still_to_sum(before, summed), summed)

  prove every point: Point {
    if is_inside(kept, point) {
      total_at(after, outer, point) == total_at(before, still_to_sum(before, summed), point)
    }
  } by {
    prove every filled: Point {
      if extends(filled, point, outer) {
        product_at(after, filled) == total_at(before, inner, filled)
      }
    } by {
      factor_out(before, rest, group, inner, filled)
    }

    inner_sums_first(before, after, outer, inner, point)
    total_in_any_order(before, outer + inner, still_to_sum(before, summed), point)
  }
}

pub proof fn originals_stand(originals: [Table], kept: [Axis], summed: [Axis]) {
  require every axis in summed { is_held(originals, axis.name) }
  claim stand_for(originals, originals, kept, summed)
}

proof fn product_of_ones(tables: [Table], point: Point) {
  require every table in tables { identical(table, one()) }
  claim product_at(tables, point) == 1

  if tables.size > 0 { product_of_ones(tables[..tables.size - 1], point) }
}

// Once there's only one table, and it has nothing left to sum, it has the originals' totals.
pub proof fn last_has_totals(tables: [Table], answer: Table, originals: [Table], summed: [Axis]) {
  require tables.size > 0, stand_for(tables, originals, answer.axes, summed)
  require every at in 0..tables.size - 1 { identical(tables[at], one()) }
  require every axis in summed { not names_axis(tables[tables.size - 1].axes, axis.name) }
  require answer.is_layout_of(tables[tables.size - 1])
  claim answer.has_totals(originals, summed)

  prove every point: Point {
    product_at(tables, point) == tables[tables.size - 1].at(point)
  } by {
    product_of_ones(tables[..tables.size - 1], point)
  }
}

// With nothing to add up, each total is zero.
pub proof fn totals_of_nothing(originals: [Table], summed: [Axis]) {
  require has_distinct_names(summed), count_of(summed) == 0
  claim every point: Point { total_at(originals, summed, point) == 0 }
}
