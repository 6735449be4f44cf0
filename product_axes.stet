// Checks a product's arguments, and settles which axes and labels it has.
part of named_axes

// The labels of all the arrays are matched at once, since matching them pair by pair would make the
// result depend on the order. Under a fill of zero, `kept` and `summed` may lack some labels, and
// `result_axes` is `kept` with all of them. `singles` are those of `kept` and `summed` to set
// aside.
type ProductAxes { result_axes: List<Axis>, kept: List<Axis>, summed: List<Axis>, singles: Singles }
  claim has_distinct_names(@kept + @summed) and is_narrowed(@kept, @result_axes)
  claim are_singles_of(@singles, @kept + @summed)

fn ProductAxes.new<T: Amount>(
  arrays: [NamedArray<T>],
  over: [Text],
  unmatched: Unmatched<T>,
  order: [(Int, Int)]?,
) -> ProductAxes fails Problem {
  spec tables = tables_of(arrays, unmatched.filler())
  claim if succeeds {
    are_product_axes(result.result_axes, all_axes(arrays), over, unmatched)
  }

  claim succeeds == is_valid_product(arrays, over, unmatched, order)
  claim if succeeds {
    matched_axes(arrays, unmatched) returns axes
      and identical(result.result_axes, others_than(over, axes))
      and labels_within(result.matched(), axes)
      and count_of(result.matched()) <= count_of(axes)
  }

  // Whichever labels are left out of the sums, the totals are those over all the matched ones.
  claim if succeeds and T.range().is_exact() {
    matched_axes(arrays, unmatched) returns axes and every point: Point {
      total_at(tables, result.summed, point) == total_at(tables, named_in(over, axes), point)
    }
  }

  // And a kept label is only left out if all of its totals are zero.
  claim if succeeds and T.range().is_exact() {
    every point: Point {
      if is_inside(result.result_axes, point) and not is_inside(result.kept, point) {
        total_at(tables, result.summed, point) == 0
      }
    }
  }

  claim if succeeds { result.is_for(arrays, unmatched.filler()) }

  // No array of integers has to be filled out with zeros.
  claim if succeeds and T.range().is_exact() and unmatched is :fill(value) and value.whole() == 0 {
    every array in arrays { array.covers(result.matched(), none) }
  }

  if arrays.is_empty() { fail :no_arrays }

  axes = matched_axes(arrays, unmatched)
  (result_axes, named) = split_axes(axes, over)
  if order is some(pairs) { check_order(pairs, arrays.size) }

  kept = without_zero_terms(result_axes, arrays, unmatched.filler())
  summed = without_zero_terms(named, arrays, unmatched.filler())
  proof { fewer_labels_fit(result_axes + named, kept + summed, axes) }

  prove every point: Point {
    if T.range().is_exact() {
      total_at(tables, summed, point) == total_at(tables, named_in(over, axes), point)
    }
  } by {
    totals.total_without_zeros(tables, summed, named, point)
    totals.total_in_any_order(tables, named, named_in(over, axes), point)
  }

  prove every point: Point {
    if T.range().is_exact() and is_inside(result_axes, point) and not is_inside(kept, point) {
      total_at(tables, summed, point) == 0
    }
  } by {
    totals.apart(kept, summed)
    totals.total_under_zeros(tables, kept, result_axes, summed, point)
  }

  singles = if arrays.size > planner.most_terms_to_search {
    common_singles(kept + summed, arrays.map(array => array.axes).flatten())
  } else {
    Singles()
  }

  settled = ProductAxes { result_axes, kept, summed, singles }
  proof settled.suits(arrays, unmatched.filler(), axes)
  settled
}

// Whether an axis with no labels leaves nothing to multiply.
fn ProductAxes.is_empty(self) -> Bool {
  claim result == (count_of(@matched()) == 0)

  @kept.any(axis => axis.size() == 0) or @summed.any(axis => axis.size() == 0)
}

// The product under the labels of `kept`.
fn ProductAxes.multiply<T: Factor>(
  self,
  arrays: [NamedArray<T>],
  fill: T?,
  order: [(Int, Int)]?,
) -> NamedArray<T> fails Problem {
  spec tables = tables_of(arrays, fill)
  proved require count_of(@matched()) > 0, @is_for(arrays, fill)
  proved require order is not some(pairs) or is_valid_order(pairs, arrays.size)
  claim if fails {
    (fails :too_large and max(count_of(@kept), count_of(@matched())) > max_entries)
      or (fails :overflow and may_overflow<T>(tables, @kept, @summed))
  }

  claim if succeeds { identical(result.axes, @kept) }
  claim if succeeds and T.range().is_exact() { result.table(none).has_totals(tables, @summed) }

  schedule = Schedule(arrays, self, order)
  proof @rest_fits()
  if @singles.is_empty() {
    // The search is slow without these.
    prove identical(schedule.kept, @kept), identical(schedule.summed, @summed)
    return schedule.answer(arrays, fill)
  }

  factors = arrays.map(array => array.under(@singles))
  proof @factors_fit(schedule, arrays, factors, fill)
  proof if T.range().is_exact() {
    // Both lemmas rest on this.
    prove are_under(tables_of(factors, fill), tables, @singles)
    @totals_stay(tables_of(factors, fill), tables)
    @overflows_stay<T>(tables_of(factors, fill), tables)
  }

  schedule.answer(factors, fill).put_back(@kept, @singles)
}

spec fn ProductAxes.matched(self) -> [Axis] { @kept + @summed }

// Whether the arrays can be laid out for these axes, and have each summed one between them.
spec fn ProductAxes.is_for<T: Copy + Owned>(self, arrays: [NamedArray<T>], fill: T?) -> Bool {
  (every array in arrays {
    names_within(array.axes, @matched())
      and array.covers(@matched(), fill)
      and have_singles(array.axes, @singles)
  })
    and every axis in @summed {
      any array in arrays { names_axis(array.axes, axis.name) }
    }
}
