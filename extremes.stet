// Finds the largest or the smallest values along an axis, and their labels.
part of named_axes

// The largest values along an axis, and the labels that they're under. Both arrays have the other
// axes, in their order.
//
// A tie goes to the label that's first in text order. If there's a NaN, it's the answer.
pub fn NamedArray.largest_along<T: Comparable>(self, name: Str) -> (NamedArray<T>, NamedArray<Text>)
    fails Problem {
  claim succeeds == any own in @axes { own.name == name and own.size() > 0 }
  claim if succeeds { @has_extremes(name, :largest, result.0, result.1) }

  @extremes_along(name, :largest)
}

// The smallest values along an axis, and their labels. Ties and NaNs go as in `largest_along`.
pub fn NamedArray.smallest_along<T: Comparable>(
  self,
  name: Str,
) -> (NamedArray<T>, NamedArray<Text>) fails Problem {
  claim succeeds == any own in @axes { own.name == name and own.size() > 0 }
  claim if succeeds { @has_extremes(name, :smallest, result.0, result.1) }

  @extremes_along(name, :smallest)
}

internal type Extreme = largest | smallest

fn NamedArray.extremes_along<T: Comparable>(
  self,
  name: Str,
  extreme: Extreme,
) -> (NamedArray<T>, NamedArray<Text>) fails Problem {
  claim succeeds == any own in @axes { own.name == name and own.size() > 0 }
  claim if succeeds { @has_extremes(name, extreme, result.0, result.1) }

  // The labels are sorted, so the order that they came in can't decide a tie.
  along = @axis(name).sorted()
  if along.size() == 0 { fail :empty_axis(name) }

  // With the axis last, the values to be compared are in one row.
  others = @axes.filter(axis => axis.name != name)
  proof positions.same_axes_same_count(others + [along], @axes)
  table = @rearranged(others + [along])
  (values, labels) = row_extremes(table.values(), entry_count(others), along.labels(), extreme)
  prove every point: Point {
    if is_inside(others, point) {
      @is_extreme_at(
        point,
        name,
        extreme,
        values[position_of(others, point)],
        labels[position_of(others, point)],
      )
    }
  } by {
    spec row = position_of(others, point)
    extreme_of_row(self, table, others, along, point, extreme, values[row], labels[row])
  }

  (
    NamedArray { axes: others, stored: Frozen.of(values) },
    NamedArray { axes: others, stored: Frozen.of(labels) },
  )
}

// The extreme of each row of a table, and the label of its column.
fn row_extremes<T: Comparable>(
  table: [T],
  rows: Size,
  columns: [Text],
  extreme: Extreme,
) -> (List<T>, List<Text>) {
  proved require columns.size > 0, table.size == rows * columns.size
  claim result.0.size == rows and result.1.size == rows
  claim every row in 0..rows {
    is_row_extreme(table, row, columns, extreme, result.0[row], result.1[row])
  }

  var values = List<T>(), labels = List<Text>()
  values.reserve(rows)
  labels.reserve(rows)
  for row in 0..rows {
    candidates = table.chunk(row, columns.size)
    column = first_extreme(candidates, extreme)
    values.push(candidates[column])
    labels.push(columns[column])
  }

  (values, labels)
}

// Where the first NaN is, or else the first of the largest or smallest values.
fn first_extreme<T: Comparable>(values: [T], extreme: Extreme) -> Int {
  proved require values.size > 0
  claim 0 <= result < values.size and is_first_extreme(values, result, extreme)

  // With the record in a variable, this needs no branch that unsorted values would mispredict.
  var best = 0, record = values[0]
  for at, value in values {
    invariant 0 <= best < max(at, 1) and identical(record, values[best])

    // The record is the first extreme of the values so far.
    invariant at == 0 or is_first_extreme(values[..at], best, extreme)

    if is_nan(value) { return at }
    if not reaches(record, value, extreme) { (best, record) = (at, value) }
  }

  best
}

// Whether a value is at least as large, or as small, as another. It never is if either is a NaN.
fn reaches<T: Comparable>(value: T, other: T, extreme: Extreme) -> Bool {
  match extreme {
    :largest => other.is_at_most(value)
    :smallest => value.is_at_most(other)
  }
}

fn is_nan<T: Comparable>(value: T) -> Bool { not value.is_at_most(value) }

// Whether both arrays have the other axes, and give the extreme and its label at each of their
// entries.
internal spec fn NamedArray.has_extremes<T: Comparable>(
  self,
  name: Str,
  extreme: Extreme,
  values: NamedArray<T>,
  labels: NamedArray<Text>,
) -> Bool {
  identical(values.axes, @axes.filter(own => own.name != name))
    and identical(labels.axes, values.axes)
    and every point: Point {
      if is_inside(values.axes, point) {
        values.value_at(point) is some(value)
          and labels.value_at(point) is some(label)
          and @is_extreme_at(point, name, extreme, value, label)
      }
    }
}

// Whether the value is under the label, does as well as each other along the axis, and only ties
// with those whose labels are later in text order.
internal spec fn NamedArray.is_extreme_at<T: Comparable>(
  self,
  point: Point,
  name: Str,
  extreme: Extreme,
  value: T,
  label: Text,
) -> Bool {
  identical(@value_at(point.with_entry(name, label)), some(value))
    and (not numbers.is_ordered<T>() or every other: Text {
      if @value_at(point.with_entry(name, other)) is some(rival) {
        does_as_well(value, rival, extreme)
          and (label <= other or not does_as_well(rival, value, extreme))
      }
    })
}

// A NaN does as well as anything, and only a NaN does as well as a NaN.
internal spec fn does_as_well<T: Comparable>(value: T, rival: T, extreme: Extreme) -> Bool {
  not value.is_at_most(value)
    or if extreme is :largest { rival.is_at_most(value) } else { value.is_at_most(rival) }
}
