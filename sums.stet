// Sums over named axes. A product splits its axes, and sums one array, in the same way.
part of named_axes

// Adds up the values along the named axes, and keeps the other axes in their order. An integer sum
// is refused only if its answer doesn't fit.
pub fn NamedArray.sum_over<T: Amount>(self, names: [Text]) -> NamedArray<T> fails Problem {
  spec others = others_than(names, @axes)
  spec named = named_in(names, @axes)
  claim if succeeds {
    are_axis_names(names, @axes) and identical(result.axes, others)
  }

  claim if succeeds and T.range().is_exact() {
    result.table(none).has_totals([@table(none)], named)
  }

  claim if fails {
    not are_axis_names(names, @axes)
      or (fails :too_large and count_of(others) > max_entries)
      or (fails :overflow and may_overflow<T>([@table(none)], others, named))
  }

  (kept, summed) = split_axes(@axes, names)
  proof positions.same_axes_same_count(kept + summed, @axes)
  prove @covers(kept + summed, none)
  prove every point: Point {
    total_at([@table(none)], summed, point) == total_at([@table(none)], named, point)
  } by {
    true_totals.total_in_any_order([@table(none)], summed, named, point)
  }

  @sum_into(kept, summed, none, total)
}

// Returns the axes that aren't named, and those that are.
//
// A sum of floats depends on the order of its terms. So the named axes and their labels are sorted,
// and the order that they came in can't change a result.
fn split_axes(axes: [Axis], names: [Text]) -> (List<Axis>, List<Axis>) fails Problem {
  proved require has_distinct_names(axes)
  claim succeeds == are_axis_names(names, axes)
  claim if succeeds { identical(result.0, others_than(names, axes)) }
  claim if succeeds { are_same_axes(result.1, named_in(names, axes)) }
  claim if succeeds { are_same_axes(result.0 + result.1, axes) }

  check_distinct(names)
  (in_order, places, to_sum) = (names.sorted(), places_of(axes), Set.of(names))
  summed =
    in_order.map(name => axes[places.get(name) else fail Problem.unknown_axis(name)].sorted())
  kept = axes.filter(axis => not to_sum.has(axis.name))

  prove every at, one in summed { one.name == in_order[at] and names.has(one.name) }
  prove every one in summed {
    any axis in axes { axis.is_within(one) and one.is_within(axis) }
  }

  proof true_totals.split_keeps_axes(axes, names, summed)
  (kept, summed)
}

// Gives `add_up` the terms of each sum, in the order of `summed`. It's `total` or `total_as`.
fn NamedArray.sum_into<T: Amount, S: Amount>(
  self,
  kept: [Axis],
  summed: [Axis],
  fill: T?,
  add_up: fn([T]) -> S?,
) -> NamedArray<S> fails Problem {
  claim if fails {
    (fails :too_large and max(count_of(kept), count_of(kept + summed)) > max_entries)
      or (fails :overflow and S.range() is not :unlimited)
  }

  claim if fails :overflow and T.range().is_exact() and @covers(kept + summed, fill) {
    may_overflow<S>([@table(fill)], kept, summed)
  }

  claim if succeeds { identical(result.axes, kept) }
  claim if succeeds and T.range().is_exact() and @covers(kept + summed, fill) {
    result.table(none).has_totals([@table(fill)], summed)
  }

  terms = @rearranged(kept + summed, fill)
  proof positions.count_of_both(kept, summed)
  proof if T.range().is_exact() and @covers(kept + summed, fill) {
    same_values_same_table(terms, self, fill)
    prove if count_of(kept) > 0 { terms.values().size / count_of(kept) == count_of(summed) }
    true_totals.rows_are_totals(@table(fill), terms.table(none), kept, summed)

    // Each row is the sum at some point, so one that doesn't fit is a total that doesn't.
    prove every row in 0..count_of(kept) {
      is_inside(kept, point_at(kept, row)) and position_of(kept, point_at(kept, row)) == row
    } by {
      positions.point_at_is_there(kept, row)
    }
  }

  NamedArray {
    axes: kept,
    stored: Frozen.of(row_totals(terms.values(), entry_count(kept), add_up)),
  }
}

// Splits the terms into rows of the same size, and adds up each.
fn row_totals<T: Amount, S: Amount>(terms: [T], rows: Size, add_up: fn([T]) -> S?) -> List<S>
    fails Problem {
  spec wholes = terms.map(term => term.whole())
  claim if fails { fails :overflow and S.range() is not :unlimited }
  claim if fails and T.range().is_exact() {
    any row in 0..rows {
      not S.range().has(true_totals.row_sum(wholes, row, terms.size / rows))
    }
  }

  claim if succeeds { result.size == rows }
  claim if succeeds and T.range().is_exact() {
    every row in 0..rows {
      result[row].whole() == true_totals.row_sum(wholes, row, terms.size / rows)
    }
  }

  var sums = List<S>()
  sums.reserve(rows)
  for row in 0..rows {
    row_terms = terms.chunk(row, terms.size / rows)
    prove row_terms.sum(term => term.whole()) == true_totals.row_sum(wholes, row, terms.size / rows)
    sums.push(add_up(row_terms) else fail :overflow)
  }

  sums
}

// Whether each name is that of an axis, and is given once.
pub spec fn are_axis_names(names: [Text], axes: [Axis]) -> Bool {
  are_distinct(names) and every name in names { names_axis(axes, name) }
}

pub spec fn named_in(names: [Text], axes: [Axis]) -> [Axis] {
  axes.filter(axis => names.has(axis.name))
}

pub spec fn others_than(names: [Text], axes: [Axis]) -> [Axis] {
  axes.filter(axis => not names.has(axis.name))
}

// An exact type may only overflow if one of the result's true totals doesn't fit.
internal spec fn may_overflow<T: Amount>(tables: [Table], kept: [Axis], summed: [Axis]) -> Bool {
  not T.range().is_exact() or any point: Point {
    is_inside(kept, point) and not T.range().has(total_at(tables, summed, point))
  }
}
