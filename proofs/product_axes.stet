// Why a product's axes still suit its arrays, and give the same totals, as labels are left out and
// axes are set aside.
part of named_axes

// Reordering joined axes, or their labels, leaves them joined.
proof fn still_joined(reordered: [Axis], joined: [Axis], axes: [Axis], is_filled: Bool) {
  require matching.is_join(joined, axes, is_filled), are_same_axes(reordered, joined)
  claim matching.is_join(reordered, axes, is_filled)
}

proof fn within_in_turn(inner: [Axis], middle: [Axis], outer: [Axis]) {
  require labels_within(inner, middle), labels_within(middle, outer)
  claim labels_within(inner, outer)
}

// Leaving labels off some axes keeps every name, and makes no more entries.
proof fn fewer_labels_fit(axes: [Axis], fewer: [Axis]) {
  require has_distinct_names(axes)
  require fewer.size == axes.size, every at, one in fewer { one.is_within(axes[at]) }
  claim has_distinct_names(fewer)
  claim labels_within(fewer, axes) and names_within(axes, fewer)
  claim count_of(fewer) <= count_of(axes)

  prove every at, one in axes { fewer[at].size() <= one.size() } by { fewer[at].size_within(one) }

  if count_of(axes) > 0 { positions.count_within(fewer, axes) }
}

// The matched axes have every array's names, and unless labels are filled, none that it lacks.
proof fn matched_axes_fit(
  operands: [List<Axis>],
  joined: [Axis],
  matched: [Axis],
  is_filled: Bool,
) {
  spec all = operands.flat_map(axes => axes)

  require matching.is_join(joined, all, is_filled)
  require labels_within(matched, joined), names_within(joined, matched)

  claim every axes in operands { names_within(axes, matched) }
  claim every one in matched {
    any axes in operands { names_axis(axes, one.name) }
  }

  claim is_filled or every axes in operands {
    every own in axes {
      every one in matched {
        if one.name == own.name { one.is_within(own) }
      }
    }
  }

  prove every axes in operands {
    every own in axes {
      any other in all { identical(other, own) }
    }
  }
}

// Axes that were matched from some arrays are for those arrays.
proof fn ProductAxes.suits<T: Copy + Owned>(
  self,
  arrays: [NamedArray<T>],
  fill: T?,
  joined: [Axis],
) {
  spec operands = arrays.map(array => array.axes)
  spec all = operands.flat_map(axes => axes)

  require matching.is_join(joined, all, fill is not none)
  require labels_within(@matched(), joined), names_within(joined, @matched())

  claim @is_for(arrays, fill)

  matched_axes_fit(operands, joined, @matched(), fill is not none)
}

// And so are the same axes with fewer labels.
proof fn ProductAxes.fewer_still_suit<T: Copy + Owned>(
  self,
  fewer: ProductAxes,
  arrays: [NamedArray<T>],
  fill: T?,
) {
  require @is_for(arrays, fill), only_lacks_labels(fewer.summed, @summed)
  require labels_within(fewer.matched(), @matched()), names_within(@matched(), fewer.matched())
  claim fewer.is_for(arrays, fill)

  prove every array in arrays { array.covers(fewer.matched(), fill) } by {
    prove array.covers(@matched(), fill)
  }
}

// What's left of the matched axes is no larger, and is just the axes that aren't set aside.
proof fn ProductAxes.rest_fits(self, singles: Singles) {
  spec (kept, summed) = (beside_singles(@kept, singles), beside_singles(@summed, singles))

  require are_singles_of(singles, @matched())

  claim identical(kept + summed, beside_singles(@matched(), singles))
  claim has_distinct_names(kept + summed) and has_distinct_names(@kept)
  claim can_set_aside(@kept, singles)
  claim count_of(kept) == count_of(@kept) and count_of(kept + summed) == count_of(@matched())

  true_totals.apart(@kept, @summed)
  singles_take_no_room(@kept, singles)
  singles_take_no_room(@matched(), singles)
}

// What's left of the axes is for the arrays without their singles.
proof fn ProductAxes.factors_fit<T: Copy + Owned>(
  self,
  singles: Singles,
  rest: ProductAxes,
  arrays: [NamedArray<T>],
  factors: [NamedArray<T>],
  fill: T?,
) {
  require are_singles_of(singles, @matched()), @is_for(arrays, fill), factors.size == arrays.size
  require every at, factor in factors {
    identical(factor.axes, beside_singles(arrays[at].axes, singles))
  }

  require identical(rest.kept, beside_singles(@kept, singles)),
    identical(rest.summed, beside_singles(@summed, singles))

  claim rest.is_for(factors, fill)

  @rest_fits(singles)
  prove every at, factor in factors { names_within(factor.axes, rest.matched()) } by {
    rest_is_within(arrays[at].axes, @matched(), singles)
  }

  prove every at, factor in factors { factor.covers(rest.matched(), fill) } by {
    prove arrays[at].covers(@matched(), fill)
  }

  prove every at, array in arrays {
    every name: Text {
      if names_axis(array.axes, name) and not singles.has(name) {
        names_axis(factors[at].axes, name)
      }
    }
  }
}

// So the factors have the totals of the arrays that they came from.
proof fn ProductAxes.totals_stay(self, singles: Singles, factors: [Table], tables: [Table]) {
  require are_singles_of(singles, @matched()), are_under(factors, tables, singles)
  claim every point: Point {
    if is_inside(@kept, point) {
      total_at(factors, beside_singles(@summed, singles), point) == total_at(tables, @summed, point)
    }
  } by {
    total_beside_singles(factors, tables, @summed, singles, point, point)
  }
}

// A total that doesn't fit is also one of the arrays', under the single labels.
proof fn ProductAxes.overflows_stay<T: Amount>(
  self,
  singles: Singles,
  factors: [Table],
  tables: [Table],
) {
  spec (kept, summed) = (beside_singles(@kept, singles), beside_singles(@summed, singles))

  require are_singles_of(singles, @matched()),
    are_under(factors, tables, singles),
    T.range().is_exact()

  claim if may_overflow<T>(factors, kept, summed) { may_overflow<T>(tables, @kept, @summed) }

  prove every point: Point {
    if is_inside(kept, point) and not T.range().has(total_at(factors, summed, point)) {
      may_overflow<T>(tables, @kept, @summed)
    }
  } by {
    spec under = moved_under(point, @kept, singles)
    prove is_inside(@kept, under)
    total_beside_singles(factors, tables, @summed, singles, point, under)
  }
}
