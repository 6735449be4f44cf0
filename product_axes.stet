// Checks a product's arguments, and settles which axes and labels it has.
part of named_axes

// The axes that a product keeps, and those that it sums over. Each stage of a product that leaves
// out some labels or axes makes another of these.
type ProductAxes { kept: List<Axis>, summed: List<Axis> }
  claim has_distinct_names(@kept + @summed)

// Every axis, with every label that the policy calls for, so `kept` is the result's axes. The
// labels of all the arrays are matched at once, since matching them pair by pair would make the
// result depend on the order.
fn ProductAxes.new<T: Amount>(
  arrays: [NamedArray<T>],
  over: [Text],
  unmatched: Unmatched<T>,
  order: [(Int, Int)]?,
) -> ProductAxes fails Problem {
  spec tables = tables_of(arrays, unmatched.filler())
  claim succeeds == is_valid_product(arrays, over, unmatched, order)
  claim if succeeds {
    are_product_axes(result.kept, all_axes(arrays), over, unmatched)
  }

  claim if succeeds { result.is_join_of(arrays, unmatched.filler()) }
  claim if succeeds { result.is_for(arrays, unmatched.filler()) }
  claim if succeeds {
    matched_axes(arrays, unmatched) returns axes
      and identical(result.kept, others_than(over, axes))
      and labels_within(result.matched(), axes)
      and count_of(result.matched()) == count_of(axes)
  }

  // The summed axes are sorted, which changes no total.
  claim if succeeds {
    matched_axes(arrays, unmatched) returns axes and every point: Point {
      total_at(tables, result.summed, point) == total_at(tables, named_in(over, axes), point)
    }
  }

  if arrays.is_empty() { fail :no_arrays }

  axes = matched_axes(arrays, unmatched)
  (kept, summed) = split_axes(axes, over)
  if order is some(pairs) { check_order(pairs, arrays.size) }

  proof positions.same_axes_same_count(kept + summed, axes)
  proof still_joined(kept + summed, axes, all_axes(arrays), unmatched is :fill(_))
  prove every point: Point {
    total_at(tables, summed, point) == total_at(tables, named_in(over, axes), point)
  } by {
    true_totals.total_in_any_order(tables, summed, named_in(over, axes), point)
  }

  whole = ProductAxes { kept, summed }
  proof whole.suits(arrays, unmatched.filler(), axes)
  whole
}

// One axis for each name that the arrays have, with the labels that the policy calls for.
fn matched_axes<T: Copy + Owned>(arrays: [NamedArray<T>], unmatched: Unmatched<T>) -> List<Axis>
    fails Problem {
  claim fails == (unmatched is :refuse and not matching.labels_agree(all_axes(arrays)))
  claim if succeeds {
    matching.is_join(result, all_axes(arrays), unmatched is :fill(_))
  }

  join_axes(arrays.map(array => array.axes).flatten(), unmatched)
}

// Whether an axis with no labels leaves nothing to multiply.
fn ProductAxes.is_empty(self) -> Bool {
  claim result == (count_of(@matched()) == 0)

  @kept.any(axis => axis.size() == 0) or @summed.any(axis => axis.size() == 0)
}

// The axes to set aside, which only a product of many arrays does. It may have thousands with one
// label. Each partial product would carry along all those of its arrays, and the time would go by
// the square of their number.
fn ProductAxes.singles<T: Copy + Owned>(self, arrays: [NamedArray<T>]) -> Singles {
  claim are_singles_of(result, @matched())
  claim every array in arrays { have_singles(array.axes, result) }

  if arrays.size <= planner.most_terms_to_search { return Singles() }

  singles = common_singles(@kept + @summed, arrays.map(array => array.axes).flatten())
  proof all_have_singles(arrays.map(array => array.axes), singles)
  singles
}

fn ProductAxes.without(self, singles: Singles) -> ProductAxes {
  proved require are_singles_of(singles, @matched())
  claim identical(result.kept, beside_singles(@kept, singles))
  claim identical(result.summed, beside_singles(@summed, singles))
  claim labels_within(result.matched(), @matched())

  proof @rest_fits(singles)
  ProductAxes { kept: without_singles(@kept, singles), summed: without_singles(@summed, singles) }
}

spec fn ProductAxes.matched(self) -> [Axis] { @kept + @summed }

// Whether these are just the arrays' axes, with all the labels that the policy calls for.
spec fn ProductAxes.is_join_of<T: Copy + Owned>(self, arrays: [NamedArray<T>], fill: T?) -> Bool {
  matching.is_join(@matched(), all_axes(arrays), fill is not none)
}

// Whether the arrays can be laid out for these axes, and have each summed one between them.
spec fn ProductAxes.is_for<T: Copy + Owned>(self, arrays: [NamedArray<T>], fill: T?) -> Bool {
  (every array in arrays { @can_use(array, fill) }) and every axis in @summed {
    any array in arrays { names_axis(array.axes, axis.name) }
  }
}

spec fn ProductAxes.can_use<T: Copy + Owned>(self, array: NamedArray<T>, fill: T?) -> Bool {
  names_within(array.axes, @matched()) and array.covers(@matched(), fill)
}
