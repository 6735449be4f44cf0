// Products of several arrays, summed over named axes.
part of named_axes

// Multiplies the arrays and sums over the named axes, without building the whole product. The
// result has the other axes, in the order in which they first appear.
//
// The arrays are multiplied two at a time, in an order that keeps the intermediate arrays small. To
// choose your own, give the pairs by number, where the arrays are numbered from 0 and each product
// takes the next number, as in `order: [(1, 2), (0, 3)]`. With integers, every order gives the same
// result, which is refused only if it doesn't fit.
pub fn sum_product<T: Factor>(
  arrays: [NamedArray<T>],
  over: [Text],
  unmatched: Unmatched<T> = :refuse,
  order: [(Int, Int)]? = none,
) -> NamedArray<T> fails Problem {
  claim if succeeds {
    are_product_axes(result.axes, all_axes(arrays), over, unmatched)
  }

  schedule = Schedule(arrays, over, unmatched, order)
  fill = unmatched.filler()
  schedule.run(arrays, fill) catch :overflow {
    wide_fill = if fill is some(value) {
      some(widened(NamedArray.scalar(value)).at([]))
    } else {
      none
    }

    narrowed<T>(schedule.run(arrays.map(widened), wide_fill))
  }
}

// One multiplication, of two terms that are numbered as in an `order`. Its product has these axes,
// and `size` entries.
pub data Step { left: Int, right: Int, axes: List<Text>, size: Size }

// The multiplications that a product takes, in order. The last one gives the result.
pub data Plan { steps: List<Step> }

// Says what `sum_product` would do with the same arguments, without multiplying anything.
pub fn plan<T: Copy + Owned>(
  arrays: [NamedArray<T>],
  over: [Text],
  unmatched: Unmatched<T> = :refuse,
  order: [(Int, Int)]? = none,
) -> Plan fails Problem {
  claim if is_valid_product(arrays, over, unmatched, order) {
    succeeds or fails :too_large
  } else {
    fails
  }

  claim if succeeds { is_valid_order(result.order(), arrays.size) }
  claim if succeeds and order is some(pairs) { result.order() == pairs }

  schedule = Schedule(arrays, over, unmatched, order)
  var steps = List<Step>()
  for at, (left, right) in schedule.network.order {
    invariant steps.map(step => (step.left, step.right)) == schedule.network.order[..at]

    axes = schedule.axes_of(arrays.size + at)
    steps.push(Step { left, right, axes: names_of(axes), size: entry_count(axes) })
  }

  Plan { steps }
}

// The number of entries in the largest product on the way to the result, or 0 if there are none.
pub fn Plan.largest_intermediate(self) -> Size {
  @steps.first_items(max(@steps.size - 1, 0)).map(step => step.size).max() else 0
}

pub spec fn Plan.order(self) -> [(Int, Int)] { @steps.map(step => (step.left, step.right)) }

// All that's settled about a product before any value is read. The labels of all the arrays are
// matched at once, since matching them pair by pair would make the result depend on the order.
type Schedule { kept: List<Axis>, summed: List<Axis>, network: Network }

fn Schedule.new<T: Copy + Owned>(
  arrays: [NamedArray<T>],
  over: [Text],
  unmatched: Unmatched<T>,
  order: [(Int, Int)]?,
) -> Schedule fails Problem {
  claim if succeeds {
    are_product_axes(result.kept, all_axes(arrays), over, unmatched)
  }

  claim succeeds == is_valid_product(arrays, over, unmatched, order)
  claim if succeeds { is_valid_order(result.network.order, arrays.size) }
  claim if succeeds and order is some(pairs) { result.network.order == pairs }

  if arrays.is_empty() { fail :no_arrays }

  operands = arrays.map(array => array.axes)
  (kept, summed) = split_axes(join_axes(operands.flatten(), unmatched), over)
  var network = Network(operands, kept, summed)
  if order is some(pairs) { network.follow(pairs) } else { planner.multiply_all(edit network) }

  // The planner only proposes an order. The network and this check see to it that it's a valid one.
  if network.available_count() != 1 { panic("an order leaves just one term") }
  Schedule { kept, summed, network }
}

// Fails at the first partial result that overflows.
fn Schedule.run<T: Factor>(self, arrays: [NamedArray<T>], fill: T?) -> NamedArray<T> fails Problem {
  claim if succeeds { result.axes == @kept }

  count = entry_count(@kept)
  if count == 0 or @summed.any(axis => axis.size() == 0) {
    return NamedArray(@kept, List.filled(count, T.zero()))
  }

  // A term is taken out as it's used, which frees it.
  var terms = List.filled_by(arrays.size, term => some(@first_term(term, arrays[term], fill)))
  for (left, right) in @network.order {
    left_term = terms[left].take() else panic("the order uses each term once")
    right_term = terms[right].take() else panic("the order uses each term once")
    terms.push(@product_term(terms.size, left_term, right_term, fill))
  }

  last = terms[terms.size - 1].take() else panic("the order leaves the last term")
  last.rearranged(@kept, fill)
}

// Sums an array over the axes that nothing else needs.
fn Schedule.first_term<T: Amount>(self, term: Int, array: NamedArray<T>, fill: T?) -> NamedArray<T>
    fails Problem {
  unneeded = @axes_where(name => array.has_axis(name) and not @network.has_axis(term, name))
  if unneeded.is_empty() { array } else { array.sum_into(@axes_of(term), unneeded, fill) }
}

// Multiplies two terms, and sums over the axes that nothing else needs.
fn Schedule.product_term<T: Factor>(
  self,
  term: Int,
  left: NamedArray<T>,
  right: NamedArray<T>,
  fill: T?,
) -> NamedArray<T> fails Problem {
  shared = @axes_where(name => left.has_axis(name) and right.has_axis(name))
  batch = shared.filter(axis => @network.has_axis(term, axis.name))
  depth = shared.filter(axis => not @network.has_axis(term, axis.name))
  rows = @axes_where(name => left.has_axis(name) and not right.has_axis(name))
  columns = @axes_where(name => right.has_axis(name) and not left.has_axis(name))

  axes = batch + rows + columns
  _ = entry_count(axes)  // This refuses a product that's too large.
  sizes = matrices.Sizes {
    batch: entry_count(batch),
    rows: entry_count(rows),
    depth: entry_count(depth),
    columns: entry_count(columns),
  }

  left_matrices = left.rearranged(batch + rows + depth, fill)
  right_matrices = right.rearranged(batch + depth + columns, fill)
  NamedArray(axes, matrices.multiply(left_matrices.values(), right_matrices.values(), sizes))
}

fn Schedule.axes_of(self, term: Int) -> List<Axis> {
  @axes_where(name => @network.has_axis(term, name))
}

// Some of the matched axes. Those that are summed come in the order that their sums have to take.
fn Schedule.axes_where(self, is_wanted: fn(Str) -> Bool) -> List<Axis> {
  @kept.filter(axis => is_wanted(axis.name)) + @summed.filter(axis => is_wanted(axis.name))
}

pub spec fn all_axes<T: Copy + Owned>(arrays: [NamedArray<T>]) -> [Axis] {
  arrays.map(array => array.axes).flatten()
}

// Whether a product's arguments make sense, and have no label that's to be refused.
pub spec fn is_valid_product<T: Copy + Owned>(
  arrays: [NamedArray<T>],
  over: [Text],
  unmatched: Unmatched<T>,
  order: [(Int, Int)]?,
) -> Bool {
  not arrays.is_empty()
    and (unmatched is not :refuse or matching.labels_agree(all_axes(arrays)))
    and are_axis_names(over, all_axes(arrays))
    and (order is not some(pairs) or is_valid_order(pairs, arrays.size))
}

// Whether a product has just the axes that aren't summed, with the labels that the policy calls
// for, and wasn't to be refused.
pub spec fn are_product_axes<T: Copy + Owned>(
  kept: [Axis],
  axes: [Axis],
  over: [Text],
  unmatched: Unmatched<T>,
) -> Bool {
  (unmatched is not :refuse or matching.labels_agree(axes))
    and names_within(kept, axes)
    and (every axis in axes {
      over.has(axis.name) != any one in kept { one.name == axis.name }
    })
    and every one in kept { matching.has_joined_labels(one, axes, unmatched is :fill(_)) }
}
