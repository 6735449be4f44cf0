// Builds an array from rows of data, and reads one as rows.
part of named_axes

// One label for each axis, in order, and a value, as in `Row(["leeds", "tea"], 250)`.
pub data Row<T: Copy + Owned> { labels: List<Text>, value: T }

pub fn Row.new(take labels: List<Text>, take value: T) -> Row<T> { Row { labels, value } }

// The axes that some rows are for. With `:names`, each has the labels that the rows give it, in the
// order in which they first appear. `:whole` axes keep their own labels and order.
pub type RowAxes = names(List<Text>) | whole(List<Axis>)

// What to do about a row with a label that its axis lacks.
pub type UnknownLabel = refuse | drop

// One row for each entry, in the order of the values.
pub fn NamedArray.rows(self) -> List<Row<T>> {
  claim result.size == @values().size and every at, row in result {
    identical(row.value, @values()[at]) and are_labels_of(row.labels, @axes, point_at(@axes, at))
  }

  List.filled_by(@stored.size, at => Row(layout.labels_at(@axes, at), @stored[at]))
}

// Makes an array from rows, and refuses two that have the same labels. An entry with no row is
// refused too, unless there's a fill.
pub fn NamedArray.from_rows(
  rows: [Row<T>],
  axes: RowAxes,
  fill: T? = none,
  unknown: UnknownLabel = :refuse,
) -> NamedArray<T> fails Problem {
  claim if succeeds {
    are_row_axes(result.axes, rows, axes) and can_place(rows, result.axes, unknown)
  }

  claim if succeeds {
    every point: Point {
      if result.value_at(point) is some(value) {
        match values_under(rows, result.axes, point) {
          [] => identical(some(value), fill)
          [only] => identical(value, only)
          else => false
        }
      }
    }
  }

  claim if fails and are_well_formed(rows, axes) {
    axes_for(rows, axes) returns found
      and (cannot_build(rows, found, fill, unknown) or any point: Point {
        is_inside(found, point) and values_under(rows, found, point).size > 1
      })
  }

  chosen = axes_for(rows, axes)
  entries = Entries.of(rows, chosen, unknown)
  if not entries.repeats.is_empty() {
    proof positions.point_at_is_there(chosen, entries.repeats.key_at(0))
    fail :duplicate_entry(entry_at(chosen, entries.repeats.key_at(0)))
  }

  NamedArray.from_entries(chosen, entries.values, fill)
}

// Does what `from_rows` does, but adds up the rows that have the same labels. The fill is only for
// entries with no row. An integer sum is refused only if its answer doesn't fit.
pub fn NamedArray.sum_rows<T: Amount>(
  rows: [Row<T>],
  axes: RowAxes,
  fill: T? = none,
  unknown: UnknownLabel = :refuse,
) -> NamedArray<T> fails Problem {
  claim if succeeds {
    are_row_axes(result.axes, rows, axes) and can_place(rows, result.axes, unknown)
  }

  claim if succeeds {
    every point: Point {
      if result.value_at(point) is some(value) {
        match values_under(rows, result.axes, point) {
          [] => identical(some(value), fill)
          [only] => identical(value, only)
          else => numbers.is_exactly(some(value), total_under(rows, result.axes, point))
        }
      }
    }
  }

  claim if fails and are_well_formed(rows, axes) {
    axes_for(rows, axes) returns found
      and (cannot_build(rows, found, fill, unknown)
        or (fails :overflow and any point: Point {
          is_inside(found, point) and numbers.is_exactly<T>(none, total_under(rows, found, point))
        }))
  }

  chosen = axes_for(rows, axes)
  var entries = Entries.of(rows, chosen, unknown)
  prove every position, terms in entries.repeats {
    is_inside(chosen, point_at(chosen, position))
      and total_under(rows, chosen, point_at(chosen, position)) == terms.sum(term => term.whole())
  } by {
    positions.point_at_is_there(chosen, position)
  }

  entries.add_up_repeats()
  NamedArray.from_entries(chosen, entries.values, fill)
}

// The values of some rows, by the positions of their entries. `values` has each entry's first, and
// `repeats` has all those of an entry with several rows. Most have one, and so need no list.
type Entries<T: Copy + Owned> { values: Map<Int, T>, repeats: Map<Int, List<T>> }

fn Entries.of(rows: [Row<T>], axes: [Axis], unknown: UnknownLabel) -> Entries<T> fails Problem {
  proved require every row in rows { row.labels.size == axes.size }
  claim succeeds == (count_of(axes) <= max_entries and can_place(rows, axes, unknown))
  claim if succeeds { are_entries(result.values, result.repeats, rows, axes) }

  _ = entry_count(axes)  // This refuses an array that's too large for its positions to fit.

  var values = Map<Int, T>(), repeats = Map<Int, List<T>>()
  for done, row in rows {
    invariant can_place(rows[..done], axes, unknown)
    invariant are_entries(values, repeats, rows[..done], axes)

    proof one_more_row(rows, done, axes)
    position = position_of_row(row, axes, unknown) else continue
    if values.get(position) is some(first) {
      repeats.get_or_insert_by(position, () => [first].list()).push(row.value)
    } else {
      values[position] = row.value
    }
  }

  Entries { values, repeats }
}

// Gives each entry that has several rows their sum, in place of the first one's value.
fn Entries.add_up_repeats<T: Amount>(edit self) fails Problem {
  claim if fails {
    fails :overflow and any _, terms in old @repeats {
      numbers.is_exactly<T>(none, terms.sum(term => term.whole()))
    }
  }

  claim if succeeds {
    every position: Int {
      if (old @repeats).get(position) is some(terms) {
        @values.get(position) is some(sum)
          and numbers.is_exactly(some(sum), terms.sum(term => term.whole()))
      } else {
        identical(@values.get(position), (old @values).get(position))
      }
    }
  }

  for position, terms in @repeats {
    @values[position] = unordered_total(terms) else fail :overflow
  }
}

// Refuses a repeated axis or a malformed row.
fn axes_for<T: Copy + Owned>(rows: [Row<T>], axes: RowAxes) -> List<Axis> fails Problem {
  claim succeeds == are_well_formed(rows, axes)
  claim if succeeds { are_row_axes(result, rows, axes) }

  names = match axes {
    :names(given) => given
    :whole(given) => names_of(given)
  }

  check_distinct(names)
  if rows.find_where(row => row.labels.size != names.size) is some(at) {
    fail :wrong_label_count(at, names.size, rows[at].labels.size)
  }

  if axes is :whole(given) { return given }
  List.filled_by(names.size, at => axis_of_column(names[at], rows, at))
}

fn axis_of_column<T: Copy + Owned>(name: Str, rows: [Row<T>], column: Int) -> Axis fails Problem {
  proved require every row in rows { 0 <= column < row.labels.size }
  claim succeeds and result.name == name and has_labels_in_column(result, rows, column)

  var labels = Set<Text>()
  for done, row in rows {
    invariant every label: Text {
      labels.has(label) == any earlier in rows[..done] { earlier.labels[column] == label }
    }

    if not labels.has(row.labels[column]) { labels.add(row.labels[column]) }
  }

  Axis(name, labels.keys())
}

// The position of a row's entry, or none if the row is to be dropped.
fn position_of_row<T: Copy + Owned>(row: Row<T>, axes: [Axis], unknown: UnknownLabel) -> Int?
    fails Problem {
  proved require row.labels.size == axes.size
  claim fails == (unknown is :refuse and not are_on(axes, row.labels))
  claim if succeeds {
    if result is some(position) {
      are_on(axes, row.labels) and 0 <= position < count_of(axes)
    } else {
      not are_on(axes, row.labels)
    }
  }

  claim if succeeds {
    every point: Point {
      if is_inside(axes, point) {
        (result is some(position) and position == position_of(axes, point))
          == are_labels_of(row.labels, axes, point)
      }
    }
  }

  for at, axis in axes {
    if axis.has(row.labels[at]) { continue }
    if unknown is :drop { return none }
    fail :unknown_label(axis.name, row.labels[at])
  }

  layout.position_at(axes, row.labels)
}

// Makes an array from the values at some of its positions.
fn NamedArray.from_entries(axes: [Axis], entries: Map<Int, T>, fill: T?) -> NamedArray<T>
    fails Problem {
  proved require has_distinct_names(axes), count_of(axes) <= max_entries
  claim if fails {
    fill is none and any point: Point {
      is_inside(axes, point) and not entries.has(position_of(axes, point))
    }
  }

  claim if succeeds {
    identical(result.axes, axes) and every position, value in result.values() {
      identical(some(value), entries.get(position) else fill)
    }
  }

  count = entry_count(axes)
  var values = List<T>()
  if fill is some(value) {
    values = List.filled(count, value)
    for position, given in entries {
      invariant values.size == count and every at, made in values {
        identical(some(made), if _rest.has(at) { fill } else { entries.get(at) else fill })
      }

      values[position] = given
    }
  } else {
    // A few rows can have axes with more entries than memory holds, so this mustn't reserve
    // `count`.
    values.reserve(entries.size)
    for position in 0..count {
      invariant values.size == position
        and every at, made in values { identical(some(made), entries.get(at)) }

      proof positions.point_at_is_there(axes, position)
      values.push(entries.get(position) else fail :missing_entry(entry_at(axes, position)))
    }
  }

  NamedArray { axes, stored: Frozen.of(values) }
}

// Each axis's name, with its label for the entry at a position.
fn entry_at(axes: [Axis], position: Int) -> List<(Text, Text)> {
  proved require has_distinct_names(axes), 0 <= position < count_of(axes)

  labels = layout.labels_at(axes, position)
  List.filled_by(axes.size, at => (axes[at].name, labels[at]))
}

// The values of the rows that have a point's labels, in their order.
pub spec fn values_under<T: Copy + Owned>(rows: [Row<T>], axes: [Axis], point: Point) -> [T] {
  rows.filter(row => are_labels_of(row.labels, axes, point)).map(row => row.value)
}

pub spec fn total_under<T: Amount>(rows: [Row<T>], axes: [Axis], point: Point) -> Int {
  values_under(rows, axes, point).sum(value => value.whole())
}

// Whether no axis is there twice, and each row has one label for each.
pub spec fn are_well_formed<T: Copy + Owned>(rows: [Row<T>], axes: RowAxes) -> Bool {
  match axes {
    :names(names) => are_distinct(names) and every row in rows { row.labels.size == names.size }
    :whole(given) => has_distinct_names(given)
      and every row in rows { row.labels.size == given.size }
  }
}

// Whether an array has the axes that were asked for.
pub spec fn are_row_axes<T: Copy + Owned>(found: [Axis], rows: [Row<T>], axes: RowAxes) -> Bool {
  are_well_formed(rows, axes) and match axes {
    :names(names) => found.size == names.size and every at, axis in found {
      axis.name == names[at] and has_labels_in_column(axis, rows, at)
    }
    :whole(given) => identical(found, given)
  }
}

pub spec fn has_labels_in_column<T: Copy + Owned>(axis: Axis, rows: [Row<T>], column: Int) -> Bool {
  every label: Text {
    axis.has(label) == any row in rows {
      0 <= column < row.labels.size and row.labels[column] == label
    }
  }
}

// Whether each row has an entry on these axes, or may be dropped.
pub spec fn can_place<T: Copy + Owned>(
  rows: [Row<T>],
  axes: [Axis],
  unknown: UnknownLabel,
) -> Bool {
  unknown is :drop or every row in rows { are_on(axes, row.labels) }
}

// Whether there are too many entries, a row with no entry or an entry with no value.
pub spec fn cannot_build<T: Copy + Owned>(
  rows: [Row<T>],
  axes: [Axis],
  fill: T?,
  unknown: UnknownLabel,
) -> Bool {
  count_of(axes) > max_entries
    or not can_place(rows, axes, unknown)
    or (fill is none and any point: Point {
      is_inside(axes, point) and values_under(rows, axes, point).is_empty()
    })
}

// Whether the two maps of an `Entries` hold just the values of these rows.
spec fn are_entries<T: Copy + Owned>(
  values: Map<Int, T>,
  repeats: Map<Int, List<T>>,
  rows: [Row<T>],
  axes: [Axis],
) -> Bool {
  (every position, terms in repeats {
    0 <= position < count_of(axes) and values.has(position) and terms.size > 1
  })
    and every point: Point {
      if is_inside(axes, point) {
        identical(
          values_under(rows, axes, point),
          terms_at(values, repeats, position_of(axes, point)),
        )
      }
    }
}

spec fn terms_at<T: Copy + Owned>(
  values: Map<Int, T>,
  repeats: Map<Int, List<T>>,
  position: Int,
) -> [T] {
  if repeats.get(position) is some(terms) { return terms }
  if values.get(position) is some(only) { [only] } else { [] }
}

proof fn one_more_row<T: Copy + Owned>(rows: [Row<T>], done: Int, axes: [Axis]) {
  require 0 <= done < rows.size
  claim every point: Point {
    identical(
      values_under(rows[..done + 1], axes, point),
      if are_labels_of(rows[done].labels, axes, point) {
        values_under(rows[..done], axes, point) + [rows[done].value]
      } else {
        values_under(rows[..done], axes, point)
      },
    )
  }
}
