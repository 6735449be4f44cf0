// Finds the largest or the smallest values along an axis, and their labels.
part of named_axes

// The largest values along an axis, and the labels that they're under. Both arrays have the other
// axes, in their order.
//
// A tie goes to the label that's first in text order. If there's a NaN, it's the answer.
pub fn NamedArray.largest_along<T: Comparable>(self, name: Str) -> (NamedArray<T>, NamedArray<Text>)
    fails Problem {
  @extremes_along(name, :largest)
}

// The smallest values along an axis, and their labels. Ties and NaNs go as in `largest_along`.
pub fn NamedArray.smallest_along<T: Comparable>(
  self,
  name: Str,
) -> (NamedArray<T>, NamedArray<Text>) fails Problem {
  @extremes_along(name, :smallest)
}

internal type Extreme = largest | smallest

fn NamedArray.extremes_along<T: Comparable>(
  self,
  name: Str,
  extreme: Extreme,
) -> (NamedArray<T>, NamedArray<Text>) fails Problem {
  // The labels are sorted, so the order that they came in can't decide a tie.
  along = @axis(name).sorted()
  if along.size() == 0 { fail :empty_axis(name) }

  // With the axis last, the values to be compared are in one row.
  others = @axes.filter(axis => axis.name != name)
  table = @rearranged(others + [along])
  (values, labels) = row_extremes(table.values(), entry_count(others), along.labels(), extreme)
  (
    NamedArray { axes: others, stored: Frozen.of(values) },
    NamedArray { axes: others, stored: Frozen.of(labels) },
  )
}

// The extreme of each row of a table, and the label of its column.
fn row_extremes<T: Comparable>(
  table: [T],
  rows: Size,
  columns: [Text],
  extreme: Extreme,
) -> (List<T>, List<Text>) {
  var values = List<T>(), labels = List<Text>()
  values.reserve(rows)
  labels.reserve(rows)
  for row in 0..rows {
    candidates = table.chunk(row, columns.size)
    column = first_extreme(candidates, extreme)
    values.push(candidates[column])
    labels.push(columns[column])
  }

  (values, labels)
}

// Where the first NaN is, or else the first of the largest or smallest values.
fn first_extreme<T: Comparable>(values: [T], extreme: Extreme) -> Int {
  // With the record in a variable, this needs no branch that unsorted values would mispredict.
  var best = 0, record = values[0]
  for at, value in values {
    if is_nan(value) { return at }
    if not reaches(record, value, extreme) { (best, record) = (at, value) }
  }

  best
}

// Whether a value is at least as large, or as small, as another. It never is if either is a NaN.
fn reaches<T: Comparable>(value: T, other: T, extreme: Extreme) -> Bool {
  match extreme {
    :largest => other.is_at_most(value)
    :smallest => value.is_at_most(other)
  }
}

fn is_nan<T: Comparable>(value: T) -> Bool { not value.is_at_most(value) }
