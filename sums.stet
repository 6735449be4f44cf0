// Sums over named axes.
part of named_axes

// Adds up the values along the named axes, and keeps the other axes in their order. An integer sum
// is refused only if its answer doesn't fit.
pub fn NamedArray.sum_over<T: Amount>(self, names: [Text]) -> NamedArray<T> fails Problem {
  spec others = others_than(names, @axes)
  spec named = named_in(names, @axes)
  claim if succeeds {
    are_axis_names(names, @axes) and identical(result.axes, others)
  }

  claim if succeeds and T.range().is_exact() {
    result.table(none).has_totals([@table(none)], named)
  }

  claim if fails {
    not are_axis_names(names, @axes)
      or (fails :too_large and count_of(others) > max_entries)
      or (fails :overflow and may_overflow<T>([@table(none)], others, named))
  }

  (kept, summed) = split_axes(@axes, names)
  proof positions.same_axes_same_count(kept + summed, @axes)
  prove @covers(kept + summed, none)
  prove every point: Point {
    total_at([@table(none)], summed, point) == total_at([@table(none)], named, point)
  } by {
    totals.total_in_any_order([@table(none)], summed, named, point)
  }

  @sum_into(kept, summed) catch :overflow { narrowed<T>(widened(self).sum_into(kept, summed)) }
}

// Returns the axes that aren't named, and those that are.
//
// A sum of floats depends on the order of its terms. So the named axes and their labels are sorted,
// and the order that they came in can't change a result.
fn split_axes(axes: [Axis], names: [Text]) -> (List<Axis>, List<Axis>) fails Problem {
  proved require has_distinct_names(axes)
  claim succeeds == are_axis_names(names, axes)
  claim if succeeds { identical(result.0, others_than(names, axes)) }
  claim if succeeds { are_same_axes(result.1, named_in(names, axes)) }
  claim if succeeds { are_same_axes(result.0 + result.1, axes) }

  check_distinct(names)
  (in_order, places, to_sum) = (names.sorted(), places_of(axes), Set.of(names))
  summed =
    in_order.map(name => axes[places.get(name) else fail Problem.unknown_axis(name)].sorted())
  kept = axes.filter(axis => not to_sum.has(axis.name))

  prove every at, one in summed { one.name == in_order[at] and names.has(one.name) }
  prove every one in summed {
    any axis in axes { axis.is_within(one) and one.is_within(axis) }
  }

  proof totals.split_keeps_axes(axes, names, summed)
  (kept, summed)
}

// Adds the terms in the order of `summed`, and fails at the first partial sum that overflows.
fn NamedArray.sum_into<T: Amount>(
  self,
  kept: [Axis],
  summed: [Axis],
  fill: T? = none,
) -> NamedArray<T> fails Problem {
  claim if fails {
    (fails :too_large and max(count_of(kept), count_of(kept + summed)) > max_entries)
      or (fails :overflow and T.range() is not :unlimited)
  }

  claim if succeeds { identical(result.axes, kept) }
  claim if succeeds and T.range().is_exact() and @covers(kept + summed, fill) {
    result.table(fill).has_totals([@table(fill)], summed)
  }

  terms = @rearranged(kept + summed, fill)
  proof positions.count_of_both(kept, summed)
  sums = NamedArray { axes: kept, stored: Frozen.of(row_totals(terms.values(), entry_count(kept))) }
  proof if T.range().is_exact() and @covers(kept + summed, fill) {
    same_values_same_table(terms, self, fill)
    prove if count_of(kept) > 0 { terms.values().size / count_of(kept) == count_of(summed) }
    totals.rows_are_totals(@table(fill), terms.table(none), sums.table(fill), summed)
  }

  sums
}

// Gives what `sum_into` does, but only fills in the kept labels after the sum. Filling them in
// first would build a term for each of them under every summed label.
fn NamedArray.sum_then_fill<T: Amount>(
  self,
  kept: [Axis],
  summed: [Axis],
  fill: T?,
) -> NamedArray<T> fails Problem {
  proved require has_distinct_names(kept + summed), count_of(kept + summed) > 0
  proved require @covers(kept + summed, fill)
  claim if fails {
    (fails :too_large and count_of(kept + summed) > max_entries)
      or (fails :overflow and T.range() is not :unlimited)
  }

  claim if succeeds { identical(result.axes, kept) }
  claim if succeeds and T.range().is_exact() {
    result.table(fill).has_totals([@table(fill)], summed)
  }

  proof totals.apart(kept, summed)
  proof positions.count_of_both(kept, summed)
  value = fill else return @sum_into(kept, summed)
  present = @without_missing_labels(kept)
  if present == kept { return @sum_into(kept, summed, fill) }

  proof positions.count_within(present, kept)
  sums = @sum_into(present, summed, fill)
  missing_terms = List.filled(entry_count(summed), value)
  filled = sums.rearranged(kept, total(missing_terms))
  proof if T.range().is_exact() {
    prove every point: Point {
      if is_inside(kept, point) {
        filled.table(fill).at(point) == total_at([@table(fill)], summed, point)
      }
    } by {
      if not is_inside(present, point) {
        totals.total_of_fills(@table(fill), summed, point, missing_terms.map(term => term.whole()))
      }
    }
  }

  filled
}

// Some axes, without the labels that this array lacks on them.
fn NamedArray.without_missing_labels(self, axes: [Axis]) -> List<Axis> {
  claim result.size == axes.size and every at, axis in axes { result[at].is_within(axis) }
  claim every point: Point {
    if is_inside(axes, point) and not is_inside(result, point) {
      any own in @axes { names_axis(axes, own.name) and not is_on(own, point) }
    }
  }

  axes.map(axis => if find_axis(@axes, axis.name) is some(own) {
    axis.intersection(own)
  } else {
    axis
  })
}

// Splits the terms into rows of the same size, and adds up each.
fn row_totals<T: Amount>(terms: [T], rows: Size) -> List<T> fails Problem {
  spec wholes = terms.map(term => term.whole())
  claim if fails { fails :overflow and T.range() is not :unlimited }
  claim if succeeds { result.size == rows }
  claim if succeeds and T.range().is_exact() {
    every row in 0..rows {
      result[row].whole() == totals.row_sum(wholes, row, terms.size / rows)
    }
  }

  var sums = List<T>()
  sums.reserve(rows)
  for row in 0..rows {
    row_terms = terms.chunk(row, terms.size / rows)
    sums.push(total(row_terms))
  }

  sums
}

fn total<T: Amount>(terms: [T]) -> T fails Problem {
  claim if fails { fails :overflow and T.range() is not :unlimited }
  claim if succeeds and T.range().is_exact() { result.whole() == terms.sum(term => term.whole()) }

  if numbers.is_narrow_float<T>() {
    var wide = 0.0
    for term in terms { wide += term.to_wide_float() else fail :overflow }
    return T.from_wide_float(wide) else fail :overflow
  }

  var sum = T.zero()
  for term in terms { sum = sum.plus(term) else fail :overflow }
  sum
}

// Whether a partial result overflows depends on the order of the work, and the answer mustn't. So
// after an overflow the work is done again on unlimited integers, by way of these two.
fn widened<T: Amount>(array: NamedArray<T>) -> NamedArray<Integer> fails Problem {
  claim if fails { fails :overflow and not T.range().is_exact() }
  claim if succeeds { identical(result.axes, array.axes) }
  claim if succeeds and T.range().is_exact() { identical(result.table(none), array.table(none)) }

  array.map(value => value.to_integer() else fail Problem.overflow)
}

fn narrowed<T: Amount>(array: NamedArray<Integer>) -> NamedArray<T> fails Problem {
  claim if fails { fails :overflow }
  claim if fails and T.range().is_exact() {
    any point: Point {
      is_inside(array.axes, point) and not T.range().has(array.table(none).at(point))
    }
  }

  claim if succeeds { identical(result.axes, array.axes) }
  claim if succeeds and T.range().is_exact() { identical(result.table(none), array.table(none)) }

  prove every at, integer in array.values() {
    is_inside(array.axes, point_at(array.axes, at))
      and array.table(none).at(point_at(array.axes, at)) == integer.value()
  } by {
    positions.point_at_is_there(array.axes, at)
  }

  array.map(integer => T.from_integer(integer) else fail Problem.overflow)
}

// Whether each name is that of an axis, and is given once.
pub spec fn are_axis_names(names: [Text], axes: [Axis]) -> Bool {
  are_distinct(names) and every name in names { names_axis(axes, name) }
}

pub spec fn named_in(names: [Text], axes: [Axis]) -> [Axis] {
  axes.filter(axis => names.has(axis.name))
}

pub spec fn others_than(names: [Text], axes: [Axis]) -> [Axis] {
  axes.filter(axis => not names.has(axis.name))
}

// An exact type may only overflow if one of the result's true totals doesn't fit.
internal spec fn may_overflow<T: Amount>(tables: [Table], kept: [Axis], summed: [Axis]) -> Bool {
  not T.range().is_exact() or any point: Point {
    is_inside(kept, point) and not T.range().has(total_at(tables, summed, point))
  }
}
