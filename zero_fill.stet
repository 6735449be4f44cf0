// Under a fill of zero, a product leaves out the labels that have only zeros under them, and puts
// the kept ones back at the end.
part of named_axes

// Under a fill of zero, a label that some array lacks has only zeros under it, so it's left out
// and no array is filled out for it. This is done once, for the whole product, before its order is
// chosen. Under any other fill the labels stay, and `sum_then_fill` only puts off filling them in.
//
// It takes `self`, so that a product with thousands of summed axes doesn't hold them twice.
fn ProductAxes.without_zero_terms<T: Amount>(
  take self,
  arrays: [NamedArray<T>],
  fill: T?,
) -> ProductAxes {
  spec tables = tables_of(arrays, fill)
  proved require @is_join_of(arrays, fill), @is_for(arrays, fill)
  claim result.is_for(arrays, fill) and only_lacks_labels(result.kept, @kept)
  claim labels_within(result.matched(), @matched())
  claim count_of(result.matched()) <= count_of(@matched())

  // Whichever labels are left out of the sums, the totals are those over all the matched ones.
  claim if T.range().is_exact() {
    every point: Point {
      total_at(tables, result.summed, point) == total_at(tables, @summed, point)
    }
  }

  // And a kept label is only left out if all of its totals are zero.
  claim if T.range().is_exact() {
    every point: Point {
      if is_inside(@kept, point) and not is_inside(result.kept, point) {
        total_at(tables, result.summed, point) == 0
      }
    }
  }

  // No array of integers has to be filled out with zeros.
  claim if T.range().is_exact() and fill is some(value) and value.whole() == 0 {
    every array in arrays { array.covers(result.matched(), none) }
  }

  proof true_totals.apart(@kept, @summed)
  kept = labels_to_multiply(@kept, arrays, fill)
  summed = labels_to_multiply(@summed, arrays, fill)
  proof fewer_labels_fit(@matched(), kept + summed)

  prove every point: Point {
    if T.range().is_exact() {
      total_at(tables, summed, point) == total_at(tables, @summed, point)
    }
  } by {
    true_totals.total_without_zeros(tables, summed, @summed, point)
  }

  prove every point: Point {
    if T.range().is_exact() and is_inside(@kept, point) and not is_inside(kept, point) {
      total_at(tables, summed, point) == 0
    }
  } by {
    true_totals.apart(kept, summed)
    true_totals.total_under_zeros(tables, kept, @kept, summed, point)
  }

  fewer = ProductAxes { kept, summed }
  proof @fewer_still_suit(fewer, arrays, fill)
  fewer
}

// Some axes, with the labels that all of the arrays have if the fill is zero. But zero times an
// infinity or a NaN is NaN, so if there's such a value, every label stays.
fn labels_to_multiply<T: Amount>(axes: [Axis], arrays: [NamedArray<T>], fill: T?) -> List<Axis> {
  spec tables = tables_of(arrays, fill)
  proved require has_distinct_names(axes)
  proved require every one in axes {
    names_axis(all_axes(arrays), one.name)
      and matching.has_joined_labels(one, all_axes(arrays), fill is not none)
  }

  claim only_lacks_labels(result, axes)
  claim if T.range().is_exact() { true_totals.only_lacks_zeros(result, axes, tables) }
  claim if T.range().is_exact() and fill is some(value) and value.whole() == 0 {
    every array in arrays { array.covers(result, none) }
  }

  if fill is not some(value) or not value.is_known_zero() { return axes }

  common = matching.common_labels(axes, arrays.map(array => array.axes).flatten())
  prove every at, one in common {
    if one.size() == axes[at].size() { axes[at].is_within(one) }
  } by {
    one.same_size_same_labels(axes[at])
  }

  if have_same_sizes(common, axes) { return axes }
  if arrays.any(array => array.values().any(one => one.is_infinite_or_nan())) { return axes }
  common
}

// The same axes with more labels, which have zeros under them.
fn NamedArray.filled_out<T: Amount>(self, axes: [Axis]) -> NamedArray<T> fails Problem {
  proved require only_lacks_labels(@axes, axes), count_of(@axes) > 0, count_of(axes) <= max_entries
  claim succeeds and identical(result.axes, axes)
  claim if succeeds {
    every point: Point {
      if is_inside(axes, point) {
        identical(result.value_at(point), some(@value_at(point) else T.zero()))
      }
    }
  }

  if have_same_sizes(@axes, axes) { return self }

  // Laying values out takes time by the square of the number of axes, so those with one label are
  // set aside. They aren't the ones that the product set aside, since an axis that had one label
  // there may have more here, and a product of up to ten arrays sets none aside.
  singles = singles_among(axes)
  prove has_distinct_names(axes) and can_set_aside(axes, singles)
  prove every at, own in @axes {
    if singles.has(own.name) { own.size() == 1 and axes[at].is_within(own) }
  } by {
    own.size_within(axes[at])
    own.same_size_same_labels(axes[at])
  }

  proof singles_take_no_room(axes, singles)
  (few, wanted) = (@set_aside(singles), without_singles(axes, singles))
  prove every point: Point {
    if is_inside(axes, point) { is_inside(few.axes, point) == is_inside(@axes, point) }
  }

  few.rearranged(wanted, T.zero()).put_back(axes, singles)
}

fn have_same_sizes(a: [Axis], b: [Axis]) -> Bool {
  claim result == (a.size == b.size and every at, axis in a { axis.size() == b[at].size() })

  a.map(axis => axis.size()) == b.map(axis => axis.size())
}

// Whether `fewer` is the same axes, apart from some labels that it may lack.
spec fn only_lacks_labels(fewer: [Axis], axes: [Axis]) -> Bool {
  fewer.size == axes.size
    and (every at, one in fewer { one.is_within(axes[at]) })
    and (identical(fewer, axes) or any at in 0..axes.size { fewer[at].size() != axes[at].size() })
}
