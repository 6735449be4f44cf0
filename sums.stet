// Sums over named axes.
part of named_axes

// Adds up the values along the named axes, and keeps the other axes in their order. An integer sum
// is refused only if its answer doesn't fit.
pub fn NamedArray.sum_over<T: Amount>(self, names: [Text]) -> NamedArray<T> fails Problem {
  (kept, summed) = split_axes(@axes, names)
  @sum_into(kept, summed) catch :overflow { narrowed<T>(widened(self).sum_into(kept, summed)) }
}

// Returns the axes that aren't named, and those that are.
//
// A sum of floats depends on the order of its terms. So the named axes and their labels are sorted,
// and the order that they came in can't change a result.
fn split_axes(axes: [Axis], names: [Text]) -> (List<Axis>, List<Axis>) fails Problem {
  claim if succeeds { result.0 == axes.filter(axis => not names.has(axis.name)) }

  check_distinct(names)
  summed = names.sorted()
    .map(name => (find_axis(axes, name) else fail Problem.unknown_axis(name)).sorted())
  (axes.filter(axis => not names.has(axis.name)), summed)
}

// Adds the terms in the order of `summed`, and fails at the first partial sum that overflows.
fn NamedArray.sum_into<T: Amount>(
  self,
  kept: [Axis],
  summed: [Axis],
  fill: T? = none,
) -> NamedArray<T> fails Problem {
  terms = @rearranged(kept + summed, fill)
  count = entry_count(kept)
  totals = List.filled_by(count, at => total(terms.values().chunk(at, terms.values().size / count)))
  NamedArray { axes: kept, stored: Frozen.of(totals) }
}

fn total<T: Amount>(terms: [T]) -> T fails Problem {
  var sum = T.zero()
  for term in terms { sum = sum.plus(term) else fail :overflow }
  sum
}

// Whether a partial result overflows depends on the order of the work, and the answer mustn't. So
// after an overflow the work is done again on unlimited integers, by way of these two.
fn widened<T: Amount>(array: NamedArray<T>) -> NamedArray<Integer> fails Problem {
  array.map(value => value.to_integer() else fail Problem.overflow)
}

fn narrowed<T: Amount>(array: NamedArray<Integer>) -> NamedArray<T> fails Problem {
  array.map(integer => T.from_integer(integer) else fail Problem.overflow)
}
