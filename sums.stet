// Sums over named axes.
part of named_axes

// Adds up the values along the named axes, and keeps the other axes in their order. An integer sum
// is refused only if its answer doesn't fit.
pub fn NamedArray.sum_over<T: Amount>(self, names: [Text]) -> NamedArray<T> fails Problem {
  spec others = others_than(names, @axes)
  spec named = named_in(names, @axes)
  claim if succeeds {
    are_axis_names(names, @axes) and identical(result.axes, others)
  }

  claim if succeeds and T.range().is_exact() {
    result.table(none).has_totals([@table(none)], named)
  }

  claim if fails {
    not are_axis_names(names, @axes)
      or (fails :too_large and count_of(others) > max_entries)
      or (fails :overflow and may_overflow<T>([@table(none)], others, named))
  }

  (kept, summed) = split_axes(@axes, names)
  proof positions.same_axes_same_count(kept + summed, @axes)
  prove @covers(kept + summed, none)
  prove every point: Point {
    total_at([@table(none)], summed, point) == total_at([@table(none)], named, point)
  } by {
    totals.total_in_any_order([@table(none)], summed, named, point)
  }

  @sum_into(kept, summed, none, total)
}

// Returns the axes that aren't named, and those that are.
//
// A sum of floats depends on the order of its terms. So the named axes and their labels are sorted,
// and the order that they came in can't change a result.
fn split_axes(axes: [Axis], names: [Text]) -> (List<Axis>, List<Axis>) fails Problem {
  proved require has_distinct_names(axes)
  claim succeeds == are_axis_names(names, axes)
  claim if succeeds { identical(result.0, others_than(names, axes)) }
  claim if succeeds { are_same_axes(result.1, named_in(names, axes)) }
  claim if succeeds { are_same_axes(result.0 + result.1, axes) }

  check_distinct(names)
  (in_order, places, to_sum) = (names.sorted(), places_of(axes), Set.of(names))
  summed =
    in_order.map(name => axes[places.get(name) else fail Problem.unknown_axis(name)].sorted())
  kept = axes.filter(axis => not to_sum.has(axis.name))

  prove every at, one in summed { one.name == in_order[at] and names.has(one.name) }
  prove every one in summed {
    any axis in axes { axis.is_within(one) and one.is_within(axis) }
  }

  proof totals.split_keeps_axes(axes, names, summed)
  (kept, summed)
}

// Gives `add_up` the terms of each sum, in the order of `summed`. It's `total` or `total_as`.
fn NamedArray.sum_into<T: Amount, S: Amount>(
  self,
  kept: [Axis],
  summed: [Axis],
  fill: T?,
  add_up: fn([T]) -> S?,
) -> NamedArray<S> fails Problem {
  claim if fails {
    (fails :too_large and max(count_of(kept), count_of(kept + summed)) > max_entries)
      or (fails :overflow and S.range() is not :unlimited)
  }

  claim if fails :overflow and T.range().is_exact() and @covers(kept + summed, fill) {
    may_overflow<S>([@table(fill)], kept, summed)
  }

  claim if succeeds { identical(result.axes, kept) }
  claim if succeeds and T.range().is_exact() and @covers(kept + summed, fill) {
    result.table(none).has_totals([@table(fill)], summed)
  }

  terms = @rearranged(kept + summed, fill)
  proof positions.count_of_both(kept, summed)
  proof if T.range().is_exact() and @covers(kept + summed, fill) {
    same_values_same_table(terms, self, fill)
    prove if count_of(kept) > 0 { terms.values().size / count_of(kept) == count_of(summed) }
    totals.rows_are_totals(@table(fill), terms.table(none), kept, summed)

    // Each row is the sum at some point, so one that doesn't fit is a total that doesn't.
    prove every row in 0..count_of(kept) {
      is_inside(kept, point_at(kept, row)) and position_of(kept, point_at(kept, row)) == row
    } by {
      positions.point_at_is_there(kept, row)
    }
  }

  NamedArray {
    axes: kept,
    stored: Frozen.of(row_totals(terms.values(), entry_count(kept), add_up)),
  }
}

// Gives what `sum_into` does, but only fills in the kept labels after the sum. Filling them in
// first would build a term for each of them under every summed label.
fn NamedArray.sum_then_fill<T: Amount, S: Amount>(
  self,
  kept: [Axis],
  summed: [Axis],
  fill: T?,
  add_up: fn([T]) -> S?,
) -> NamedArray<S> fails Problem {
  proved require has_distinct_names(kept + summed), count_of(kept + summed) > 0
  proved require @covers(kept + summed, fill)
  claim if fails {
    (fails :too_large and count_of(kept + summed) > max_entries)
      or (fails :overflow and S.range() is not :unlimited)
  }

  claim if succeeds { identical(result.axes, kept) }
  claim if succeeds and T.range().is_exact() {
    result.table(none).has_totals([@table(fill)], summed)
  }

  proof totals.apart(kept, summed)
  proof positions.count_of_both(kept, summed)
  value = fill else return @sum_into(kept, summed, fill, add_up)
  present = @without_missing_labels(kept)
  if present == kept { return @sum_into(kept, summed, fill, add_up) }

  proof positions.count_within(present, kept)
  sums = @sum_into(present, summed, fill, add_up)
  missing_terms = List.filled(entry_count(summed), value)
  missing_sum = add_up(missing_terms) else fail :overflow
  filled = sums.rearranged(kept, missing_sum)
  proof if T.range().is_exact() {
    prove every point: Point {
      if is_inside(kept, point) {
        filled.table(none).at(point) == total_at([@table(fill)], summed, point)
      }
    } by {
      if not is_inside(present, point) {
        totals.total_of_fills(@table(fill), summed, point, missing_terms.map(term => term.whole()))
      }
    }
  }

  filled
}

// Some axes, without the labels that this array lacks on them.
fn NamedArray.without_missing_labels(self, axes: [Axis]) -> List<Axis> {
  claim result.size == axes.size and every at, axis in axes { result[at].is_within(axis) }
  claim every point: Point {
    if is_inside(axes, point) and not is_inside(result, point) {
      any own in @axes { names_axis(axes, own.name) and not is_on(own, point) }
    }
  }

  axes.map(axis => if find_axis(@axes, axis.name) is some(own) {
    axis.intersection(own)
  } else {
    axis
  })
}

// Splits the terms into rows of the same size, and adds up each.
fn row_totals<T: Amount, S: Amount>(terms: [T], rows: Size, add_up: fn([T]) -> S?) -> List<S>
    fails Problem {
  spec wholes = terms.map(term => term.whole())
  claim if fails { fails :overflow and S.range() is not :unlimited }
  claim if fails and T.range().is_exact() {
    any row in 0..rows {
      not S.range().has(totals.row_sum(wholes, row, terms.size / rows))
    }
  }

  claim if succeeds { result.size == rows }
  claim if succeeds and T.range().is_exact() {
    every row in 0..rows {
      result[row].whole() == totals.row_sum(wholes, row, terms.size / rows)
    }
  }

  var sums = List<S>()
  sums.reserve(rows)
  for row in 0..rows {
    row_terms = terms.chunk(row, terms.size / rows)
    prove row_terms.sum(term => term.whole()) == totals.row_sum(wholes, row, terms.size / rows)
    sums.push(add_up(row_terms) else fail :overflow)
  }

  sums
}

// The sum of some terms, or none if it doesn't fit. It may overflow on the way.
fn total<T: Amount>(terms: [T]) -> T? {
  claim numbers.is_exactly(result, terms.sum(term => term.whole()))

  if numbers.is_narrow_float<T>() {
    var wide = 0.0
    for term in terms { wide += try term.to_wide_float() }
    return T.from_wide_float(wide)
  }

  running_total(terms) catch _ { return total_as<T, T>(terms) }
}

// The same for terms that have no labels to be sorted by. Floats are sorted by their values, so the
// order that they came in can't change the sum.
fn unordered_total<T: Amount>(terms: [T]) -> T? {
  claim numbers.is_exactly(result, terms.sum(term => term.whole()))

  if T.zero().float_rank() is none { return total(terms) }
  total(terms.sorted_by(term => term.float_rank() else panic("each float has a rank")))
}

// Fails at the first partial sum that doesn't fit. If it returned none, the compiler wouldn't take
// that to be rare, and short rows would take a quarter longer.
fn running_total<T: Amount>(terms: [T]) -> T fails Problem {
  claim if succeeds and T.range().is_exact() { result.whole() == terms.sum(term => term.whole()) }

  var sum = T.zero()
  for term in terms { sum = sum.plus(term) else fail :overflow }
  sum
}

// The sum of some integers, or none if it doesn't fit the type `S`. It takes no room for the terms.
fn total_as<T: Amount, S: Amount>(terms: [T]) -> S? {
  claim if T.range().is_exact() { numbers.is_exactly(result, terms.sum(term => term.whole())) }

  if wide_total(terms) is some(wide) { return S.from_wide_integer(wide) }

  var sum = Integer.from_int(0)
  for term in terms { sum = sum.add(try term.to_integer()) }
  S.from_integer(sum)
}

fn wide_total<T: Amount>(terms: [T]) -> i128? {
  claim if result is some(sum) { sum == terms.sum(term => term.whole()) }

  // No list has enough terms of 64 bits to overflow this, and a test of each sum would be slow.
  var sum: i128 = 0
  for at, term in terms {
    invariant -at * (1 << 64) <= sum <= at * (1 << 64)

    wide = try term.to_wide_integer()
    if Int(wide >> 64) is not -1..=0 { return none }
    sum = sum +% wide
  }

  sum
}

// Whether a partial result overflows depends on the order of the work, and the answer mustn't. So
// a product that outgrows an i128 is done again on unlimited integers.
fn widened<T: Amount>(array: NamedArray<T>) -> NamedArray<Integer> fails Problem {
  claim if fails { fails :overflow and not T.range().is_exact() }
  claim if succeeds { identical(result.axes, array.axes) }
  claim if succeeds and T.range().is_exact() { identical(result.table(none), array.table(none)) }

  array.map(value => value.to_integer() else fail Problem.overflow)
}

// Takes an array of i128s or Integers back to the type `T`.
fn narrowed<W: Amount, T: Amount>(array: NamedArray<W>, narrow: fn(W) -> T?) -> NamedArray<T>
    fails Problem {
  claim if fails { fails :overflow }
  claim if fails and T.range().is_exact() { not fits<T>(array.table(none)) }
  claim if succeeds { identical(result.axes, array.axes) }
  claim if succeeds and T.range().is_exact() { identical(result.table(none), array.table(none)) }

  prove every at, wide in array.values() {
    is_inside(array.axes, point_at(array.axes, at))
      and array.table(none).at(point_at(array.axes, at)) == wide.whole()
  } by {
    positions.point_at_is_there(array.axes, at)
  }

  array.map(wide => narrow(wide) else fail Problem.overflow)
}

// Whether each name is that of an axis, and is given once.
pub spec fn are_axis_names(names: [Text], axes: [Axis]) -> Bool {
  are_distinct(names) and every name in names { names_axis(axes, name) }
}

pub spec fn named_in(names: [Text], axes: [Axis]) -> [Axis] {
  axes.filter(axis => names.has(axis.name))
}

pub spec fn others_than(names: [Text], axes: [Axis]) -> [Axis] {
  axes.filter(axis => not names.has(axis.name))
}

spec fn fits<T: Amount>(table: Table) -> Bool {
  every point: Point {
    if is_inside(table.axes, point) { T.range().has(table.at(point)) }
  }
}

// An exact type may only overflow if one of the result's true totals doesn't fit.
internal spec fn may_overflow<T: Amount>(tables: [Table], kept: [Axis], summed: [Axis]) -> Bool {
  not T.range().is_exact() or any point: Point {
    is_inside(kept, point) and not T.range().has(total_at(tables, summed, point))
  }
}
