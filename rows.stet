// Builds an array from rows of data, and reads one as rows.
part of named_axes

// One label for each axis, in order, and a value, as in `Row(["leeds", "tea"], 250)`.
pub data Row<T: Copy + Owned> { labels: List<Text>, value: T }

pub fn Row.new(take labels: List<Text>, take value: T) -> Row<T> { Row { labels, value } }

// The axes that some rows are for. With `:names`, each has the labels that the rows give it, in the
// order in which they first appear. `:whole` axes keep their own labels and order.
pub type RowAxes = names(List<Text>) | whole(List<Axis>)

// What to do about a row with a label that its axis lacks.
pub type UnknownLabel = refuse | drop

// One row for each entry, in the order of the values.
pub fn NamedArray.rows(self) -> List<Row<T>> {
  List.filled_by(@stored.size, at => Row(layout.labels_at(@axes, at), @stored[at]))
}

// Makes an array from rows, and refuses two that have the same labels. An entry with no row is
// refused too, unless there's a fill.
pub fn NamedArray.from_rows(
  rows: [Row<T>],
  axes: RowAxes,
  fill: T? = none,
  unknown: UnknownLabel = :refuse,
) -> NamedArray<T> fails Problem {
  chosen = axes_for(rows, axes)
  entries = Entries.of(rows, chosen, unknown)
  if not entries.repeats.is_empty() {
    fail :duplicate_entry(entry_at(chosen, entries.repeats.key_at(0)))
  }

  NamedArray.from_entries(chosen, entries.values, fill)
}

// Does what `from_rows` does, but adds up the rows that have the same labels. The fill is only for
// entries with no row. An integer sum is refused only if its answer doesn't fit.
pub fn NamedArray.sum_rows<T: Amount>(
  rows: [Row<T>],
  axes: RowAxes,
  fill: T? = none,
  unknown: UnknownLabel = :refuse,
) -> NamedArray<T> fails Problem {
  chosen = axes_for(rows, axes)
  entries = Entries.of(rows, chosen, unknown)
  var sums = take entries.values
  for position, terms in entries.repeats {
    sums[position] = total_in_any_order(terms) else fail :overflow
  }

  NamedArray.from_entries(chosen, sums, fill)
}

// The values of some rows, by the positions of their entries. `values` has each entry's first, and
// `repeats` has all those of an entry with several rows. Most have one, and so need no list.
type Entries<T: Copy + Owned> { values: Map<Int, T>, repeats: Map<Int, List<T>> }

fn Entries.of(rows: [Row<T>], axes: [Axis], unknown: UnknownLabel) -> Entries<T> fails Problem {
  _ = entry_count(axes)  // This refuses an array that's too large for its positions to fit.

  var values = Map<Int, T>(), repeats = Map<Int, List<T>>()
  for row in rows {
    position = position_of_row(row, axes, unknown) else continue
    if values.get(position) is some(first) {
      repeats.get_or_insert_by(position, () => [first].list()).push(row.value)
    } else {
      values[position] = row.value
    }
  }

  Entries { values, repeats }
}

// Refuses a repeated axis or a malformed row.
fn axes_for<T: Copy + Owned>(rows: [Row<T>], axes: RowAxes) -> List<Axis> fails Problem {
  names = match axes {
    :names(given) => given
    :whole(given) => names_of(given)
  }

  check_distinct(names)
  if rows.find_where(row => row.labels.size != names.size) is some(at) {
    fail :wrong_label_count(at, names.size, rows[at].labels.size)
  }

  if axes is :whole(given) { return given }
  List.filled_by(names.size, at => axis_of_column(names[at], rows, at))
}

fn axis_of_column<T: Copy + Owned>(name: Str, rows: [Row<T>], column: Int) -> Axis fails Problem {
  var labels = Set<Text>()
  for row in rows {
    if not labels.has(row.labels[column]) { labels.add(row.labels[column]) }
  }

  Axis(name, labels.keys())
}

// The position of a row's entry, or none if the row is to be dropped.
fn position_of_row<T: Copy + Owned>(row: Row<T>, axes: [Axis], unknown: UnknownLabel) -> Int?
    fails Problem {
  for at, axis in axes {
    if axis.has(row.labels[at]) { continue }
    if unknown is :drop { return none }
    fail :unknown_label(axis.name, row.labels[at])
  }

  layout.position_at(axes, row.labels)
}

// Makes an array from the values at some of its positions.
fn NamedArray.from_entries(axes: [Axis], entries: Map<Int, T>, fill: T?) -> NamedArray<T>
    fails Problem {
  count = entry_count(axes)
  var values = List<T>()
  if fill is some(value) {
    values = List.filled(count, value)
    for position, given in entries { values[position] = given }
  } else {
    // A few rows can have axes with more entries than memory holds, so this mustn't reserve
    // `count`.
    values.reserve(entries.size)
    for position in 0..count {
      values.push(entries.get(position) else fail :missing_entry(entry_at(axes, position)))
    }
  }

  NamedArray { axes, stored: Frozen.of(values) }
}

// Each axis's name, with its label for the entry at a position.
fn entry_at(axes: [Axis], position: Int) -> List<(Text, Text)> {
  labels = layout.labels_at(axes, position)
  List.filled_by(axes.size, at => (axes[at].name, labels[at]))
}
