// Products of several arrays, summed over named axes. A product goes through these stages:
//
// 1. Its arguments are checked, and its labels are matched (product_axes.stet).
// 2. Under a fill of zero, the labels that some array lacks are left out (zero_fill.stet).
// 3. Past ten arrays, the axes that have one label are set aside (single_labels.stet).
// 4. What's left is multiplied, two terms at a time (schedule.stet).
//
// The result then gets back the axes of stage 3, and the labels of stage 2. A plan takes the same
// stages, but stops once it has the schedule.
part of named_axes

// Multiplies the arrays and sums over the named axes, without building the whole product. The
// result has the other axes, in the order in which they first appear.
//
// The arrays are multiplied two at a time, in an order that keeps the intermediate arrays small. To
// choose your own, give the pairs by number, where the arrays are numbered from 0 and each product
// takes the next number, as in `order: [(1, 2), (0, 3)]`. With integers, every order gives the same
// result, which is refused only if it doesn't fit.
pub fn sum_product<T: Factor>(
  arrays: [NamedArray<T>],
  over: [Text],
  unmatched: Unmatched<T> = :refuse,
  order: [(Int, Int)]? = none,
) -> NamedArray<T> fails Problem {
  spec tables = tables_of(arrays, unmatched.filler())
  claim if succeeds { is_valid_product(arrays, over, unmatched, order) }
  claim if succeeds {
    are_product_axes(result.axes, all_axes(arrays), over, unmatched)
  }

  // An exact type gets the true totals. Those don't mention the order, which is why it has no say.
  // A valid product is only refused if it's too large, or if one of those totals doesn't fit.
  claim if is_valid_product(arrays, over, unmatched, order) {
    matched_axes(arrays, unmatched) returns axes
      and if succeeds {
        identical(result.axes, others_than(over, axes))
          and (not T.range().is_exact()
            or result.table(none).has_totals(tables, named_in(over, axes)))
      } else {
        (fails :too_large and max(count_of(others_than(over, axes)), count_of(axes)) > max_entries)
          or (fails :overflow
            and may_overflow<T>(tables, others_than(over, axes), named_in(over, axes)))
      }
  }

  whole = ProductAxes(arrays, over, unmatched, order)
  (result_axes, fill) = (copy whole.kept, unmatched.filler())
  axes = whole.without_zero_terms(arrays, fill)

  // Choosing an order can be slow if the result is too large or empty, so those come first.
  count = entry_count(result_axes)
  proof true_totals.apart(axes.kept, axes.summed)
  proof positions.count_of_both(axes.kept, axes.summed)
  if axes.is_empty() {
    proof if count_of(axes.summed) == 0 { merging.totals_of_nothing(tables, axes.summed) }
    return NamedArray(result_axes, List.filled(count, T.zero()))
  }

  product = axes.multiply(arrays, fill, order)
  answer = product.filled_out(result_axes)
  proof if T.range().is_exact() { prove answer.table(none).has_totals(tables, axes.summed) }

  answer
}

// The product under the labels of `kept`.
fn ProductAxes.multiply<T: Factor>(
  self,
  arrays: [NamedArray<T>],
  fill: T?,
  order: [(Int, Int)]?,
) -> NamedArray<T> fails Problem {
  spec tables = tables_of(arrays, fill)
  proved require count_of(@matched()) > 0, @is_for(arrays, fill)
  proved require order is not some(pairs) or is_valid_order(pairs, arrays.size)
  claim if fails {
    (fails :too_large and max(count_of(@kept), count_of(@matched())) > max_entries)
      or (fails :overflow and may_overflow<T>(tables, @kept, @summed))
  }

  claim if succeeds { identical(result.axes, @kept) }
  claim if succeeds and T.range().is_exact() { result.table(none).has_totals(tables, @summed) }

  // Most products set nothing aside, and then needn't hold a second copy of each array's axes.
  singles = @singles(arrays)
  factors: [NamedArray<T>] = if singles.is_empty() {
    arrays
  } else {
    arrays.map(array => array.set_aside(singles))
  }

  schedule = Schedule(@without(singles), factors.map(factor => factor.axes), order)
  proof @rest_fits(singles)
  proof @factors_fit(singles, schedule.axes, arrays, factors, fill)
  proof if T.range().is_exact() {
    // Both lemmas rest on this.
    prove are_under(tables_of(factors, fill), tables, singles)
    @totals_stay(singles, tables_of(factors, fill), tables)
    @overflows_stay<T>(singles, tables_of(factors, fill), tables)
  }

  schedule.answer(factors, fill).put_back(@kept, singles)
}

// One multiplication, of two terms that are numbered as in an `order`. Its product has these axes,
// and `size` entries. Past ten arrays, an axis with a single label may only be in the last step.
pub data Step { left: Int, right: Int, axes: List<Text>, size: Size }

// The multiplications that a product takes, in order. The last one gives the result.
pub data Plan { steps: List<Step> }

// Says what `sum_product` would do with the same arguments, without multiplying anything.
pub fn plan<T: Amount>(
  arrays: [NamedArray<T>],
  over: [Text],
  unmatched: Unmatched<T> = :refuse,
  order: [(Int, Int)]? = none,
) -> Plan fails Problem {
  claim if is_valid_product(arrays, over, unmatched, order) {
    succeeds or fails :too_large
  } else {
    fails
  }

  // A step can only be too large if the whole product is, or if that has an axis with no labels.
  claim if fails and is_valid_product(arrays, over, unmatched, order) {
    matched_axes(arrays, unmatched) returns axes and not (0 < count_of(axes) <= max_entries)
  }

  claim if succeeds { is_valid_order(result.order(), arrays.size) }
  claim if succeeds and order is some(pairs) { result.order() == pairs }

  whole = ProductAxes(arrays, over, unmatched, order)
  result_axes = copy whole.kept
  spec matched = matched_axes(arrays, unmatched) catch _ { [] }
  if arrays.size == 1 { return Plan { steps: [] } }

  // The last step gives the result, with all of its labels.
  proof if count_of(matched) > 0 { positions.count_within(result_axes, matched) }
  result_size = entry_count(result_axes)

  spec before = whole
  axes = whole.without_zero_terms(arrays, unmatched.filler())
  singles = axes.singles(arrays)
  operands = arrays.map(array => without_singles(array.axes, singles))
  schedule = Schedule(axes.without(singles), operands, order)
  proof within_in_turn(axes.matched(), before.matched(), matched)
  proof within_in_turn(schedule.axes.matched(), axes.matched(), matched)

  var steps = List<Step>()
  for at, (left, right) in schedule.network.order {
    invariant steps.map(step => (step.left, step.right)) == schedule.network.order[..at]

    if at == arrays.size - 2 {
      steps.push(Step { left, right, axes: names_of(result_axes), size: result_size })
    } else {
      own = schedule.axes_of(arrays.size + at)
      proof if count_of(matched) > 0 { positions.count_within(own, matched) }
      steps.push(Step { left, right, axes: names_of(own), size: entry_count(own) })
    }
  }

  Plan { steps }
}

// The number of entries in the largest product on the way to the result, or 0 if there are none.
pub fn Plan.largest_intermediate(self) -> Size {
  @steps.first_items(max(@steps.size - 1, 0)).map(step => step.size).max() else 0
}

pub spec fn Plan.order(self) -> [(Int, Int)] { @steps.map(step => (step.left, step.right)) }

internal spec fn tables_of<T: Amount>(arrays: [NamedArray<T>], fill: T?) -> [Table] {
  arrays.map(array => array.table(fill))
}

pub spec fn all_axes<T: Copy + Owned>(arrays: [NamedArray<T>]) -> [Axis] {
  arrays.map(array => array.axes).flatten()
}

// Whether a product's arguments make sense, and have no label that's to be refused.
pub spec fn is_valid_product<T: Copy + Owned>(
  arrays: [NamedArray<T>],
  over: [Text],
  unmatched: Unmatched<T>,
  order: [(Int, Int)]?,
) -> Bool {
  not arrays.is_empty()
    and (unmatched is not :refuse or matching.labels_agree(all_axes(arrays)))
    and are_axis_names(over, all_axes(arrays))
    and (order is not some(pairs) or is_valid_order(pairs, arrays.size))
}

// Whether a product has just the axes that aren't summed, with the labels that the policy calls
// for, and wasn't to be refused.
pub spec fn are_product_axes<T: Copy + Owned>(
  kept: [Axis],
  axes: [Axis],
  over: [Text],
  unmatched: Unmatched<T>,
) -> Bool {
  (unmatched is not :refuse or matching.labels_agree(axes))
    and names_within(kept, axes)
    and (every axis in axes {
      over.has(axis.name) != any one in kept { one.name == axis.name }
    })
    and every one in kept { matching.has_joined_labels(one, axes, unmatched is :fill(_)) }
}
