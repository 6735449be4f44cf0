// Where an array's entries are in its list of values. They're in row-major order, so the last axis
// changes fastest.
import ./axis { Axis, are_distinct, has_distinct_names, names_within }
import ./proofs/positions {
  Point, are_labels_of, are_on, count_of, count_of_parts, index_on, is_inside, is_on, is_stored,
  point_at, position_of, row_and_column, share_by_stride, share_of, shares_of, split_at_last,
  value_in,
}
import ./problem { Problem }

// The most items that a List can hold.
pub const max_entries = 1 << 48

// The number of entries in an array with these axes.
pub fn entry_count(axes: [Axis]) -> Size fails Problem {
  claim if count_of(axes) > max_entries {
    fails :too_large
  } else {
    succeeds and result == count_of(axes)
  }

  if axes.any(axis => axis.size() == 0) { return 0 }

  var count: Size = 1
  for done, axis in axes {
    invariant count == count_of(axes[..done]) and count <= max_entries

    proof count_of_parts(axes, done + 1)
    if axis.size() > max_entries / count { fail :too_large }
    count *= axis.size()
  }

  count
}

pub fn check_distinct(names: [Text]) fails Problem {
  claim succeeds == are_distinct(names)

  var seen = Set<Text>()
  for name in names {
    if not seen.add(name) { fail :duplicate_axis(name) }
  }
}

pub fn names_of(axes: [Axis]) -> List<Text> { axes.map(axis => axis.name) }

pub fn find_axis(axes: [Axis], name: Str) -> read Axis? {
  axes.first_where(axis => axis.name == name)
}

// The position of the entry at a point.
pub fn locate(axes: [Axis], point: Map<Text, Text>) -> Int fails Problem {
  claim succeeds == is_inside(axes, Point.of(point))
  claim if succeeds { result == position_of(axes, Point.of(point)) }

  indexes = axes.map(axis => {
    label = point.get(axis.name) else fail Problem.missing_axis(axis.name)
    axis.position(label) else fail Problem.unknown_label(axis.name, label)
  })

  var position = 0
  for at, axis in axes { position = position * axis.size() + indexes[at] }

  position
}

// The position of the entry that has these labels, one for each axis in order.
pub fn position_at(axes: [Axis], labels: [Text]) -> Int {
  proved require are_on(axes, labels)
  claim 0 <= result < count_of(axes)
  claim every point: Point {
    if is_inside(axes, point) {
      (position_of(axes, point) == result) == are_labels_of(labels, axes, point)
    }
  }

  var position = 0
  for at, axis in axes {
    invariant 0 <= position < count_of(axes[..at])
    invariant every point: Point {
      if is_inside(axes, point) {
        (position_of(axes[..at], point) == position)
          == are_labels_of(labels[..at], axes[..at], point)
      }
    }

    index = axis.position(labels[at]) else panic("each label is on its axis")
    position = position * axis.size() + index
  }

  position
}

// The labels of the entry at a position, one for each axis in order.
pub fn labels_at(axes: [Axis], position: Int) -> List<Text> {
  proved require has_distinct_names(axes), 0 <= position < count_of(axes)
  claim are_labels_of(result, axes, point_at(axes, position))

  spec point = point_at(axes, position)
  var labels = List.filled(axes.size, Text()), rest = position
  for at, axis in reverse axes {
    invariant labels.size == axes.size and 0 <= rest < count_of(axes[..at])
    invariant every i in 0..at {
      point.get(axes[i].name) == point_at(axes[..at], rest).get(axes[i].name)
    }

    labels[at] = axis.labels()[rest % axis.size()]
    rest /= axis.size()
  }

  labels
}

// The values of an array with the `stored` axes, laid out for the `wanted` ones. An entry whose
// labels aren't all stored gets `fill`.
pub fn rearranged<T: Copy + Owned>(values: [T], stored: [Axis], wanted: [Axis], fill: T?) -> List<T>
    fails Problem {
  proved require has_distinct_names(stored),
    has_distinct_names(wanted),
    names_within(stored, wanted)
  proved require values.size == count_of(stored)
  claim if count_of(wanted) > max_entries { fails :too_large } else { succeeds }
  claim if succeeds { result.size == count_of(wanted) }
  claim if succeeds {
    every point: Point {
      if is_inside(wanted, point) and (is_inside(stored, point) or fill is not none) {
        identical(value_in(result, wanted, point), value_in(values, stored, point) else fill)
      }
    }
  }

  lookup = Lookup(stored, wanted)
  tabulate(
    lookup.rows.size,
    lookup.columns.size,
    (row, column) => lookup.value(values, row, column, fill),
  )
}

// Says where to find each entry of a wanted layout among the values of a stored one.
//
// The wanted entries are taken as a table, whose columns are the labels of their last axis. An
// entry's stored position is the sum of its row's offset and its column's. An offset is none if it
// has a label that isn't stored.
pub type Lookup { pub readonly rows: List<Int?>, pub readonly columns: List<Int?> }

// Each stored axis has to be wanted. The values are spread along a wanted one that isn't stored.
pub fn Lookup.new(stored: [Axis], wanted: [Axis]) -> Lookup fails Problem {
  proved require has_distinct_names(stored),
    has_distinct_names(wanted),
    names_within(stored, wanted)
  proved require count_of(stored) <= max_entries
  claim if count_of(wanted) > max_entries { fails :too_large } else { succeeds }
  claim if succeeds { result.rows.size * result.columns.size == count_of(wanted) }
  claim if succeeds and count_of(wanted) > 0 {
    result.columns.size == count_of(wanted[max(wanted.size - 1, 0)..])
  }

  claim if succeeds {
    every point: Point {
      if is_inside(wanted, point) { result.finds(position_of(wanted, point), stored, point) }
    }
  }

  // With no entries to find, the other axes could still have too many combinations to list.
  if entry_count(wanted) == 0 { return Lookup { rows: [], columns: [] } }

  split = max(wanted.size - 1, 0)
  proof count_of_parts(wanted, split)

  // So could those of a stored array that has no entries. Every wanted one is then missing.
  if entry_count(stored) == 0 {
    return Lookup {
      rows: List.filled(entry_count(wanted[..split]), none),
      columns: List.filled(entry_count(wanted[split..]), none),
    }
  }

  lookup = Lookup {
    rows: offsets(stored, wanted[..split]),
    columns: offsets(stored, wanted[split..]),
  }

  prove every point: Point {
    if is_inside(wanted, point) { lookup.finds(position_of(wanted, point), stored, point) }
  } by {
    split_at_last(stored, wanted, point)
  }

  lookup
}

pub fn Lookup.value<T: Copy + Owned>(self, values: [T], row: Int, column: Int, fill: T?) -> T {
  if add_offsets(@rows[row], @columns[column]) is some(position) { return values[position] }
  fill else panic("a label is only ever missing if there's a value to fill it with")
}

// Lists a table's cells, row by row.
pub fn tabulate<T: Owned, E>(rows: Size, columns: Size, cell: fn(Int, Int) -> T fails E) -> List<T>
    fails E {
  claim if fails {
    any at in 0..rows * columns { cell(at / columns, at % columns) fails }
  }

  claim if succeeds { result.size == rows * columns }
  claim if succeeds {
    every at, value in result {
      cell(at / columns, at % columns) returns made and identical(value, made)
    }
  }

  var cells = List<T>()
  cells.reserve(rows * columns)
  for row in 0..rows {
    invariant cells.size == row * columns
    invariant every at, value in cells {
      cell(at / columns, at % columns) returns made and identical(value, made)
    }

    for column in 0..columns {
      proof row_and_column(row, column, columns)
      cells.push(cell(row, column))
    }
  }

  cells
}

// For each combination of the wanted axes' labels, what it adds to a stored position.
fn offsets(stored: [Axis], wanted: [Axis]) -> List<Int?> fails Problem {
  proved require has_distinct_names(stored), 0 < count_of(stored) <= max_entries
  claim succeeds and are_offsets(result, stored, wanted)

  var combined: List<Int?> = [0]
  for done, axis in wanted {
    invariant are_offsets(combined, stored, wanted[..done])

    steps = label_offsets(stored, axis)
    combined = tabulate(combined.size, steps.size, (i, j) => add_offsets(combined[i], steps[j]))
  }

  combined
}

// For each label of a wanted axis, what it adds to a stored position.
fn label_offsets(stored: [Axis], wanted: Axis) -> List<Int?> fails Problem {
  proved require has_distinct_names(stored), 0 < count_of(stored) <= max_entries
  claim succeeds and result.size == wanted.size()
  claim if succeeds {
    every point: Point {
      if is_on(wanted, point) {
        is_offset(
          result[index_on(wanted, point)],
          is_stored(stored, [wanted], point),
          share_of(stored, wanted.name, point),
        )
      }
    }
  }

  at = stored.find_where(axis => axis.name == wanted.name)
    else return List.filled(wanted.size(), some(0))

  proof count_of_parts(stored, at + 1)
  stride = entry_count(stored[at + 1..])
  prove every point: Point {
    share_of(stored, wanted.name, point) == index_on(stored[at], point) * stride
  } by {
    share_by_stride(stored, at, point)
  }

  wanted.labels().map(label => stored[at].position(label).map(index => index * stride))
}

fn add_offsets(a: Int?, b: Int?) -> Int? { (try a) + (try b) }

spec fn is_offset(offset: Int?, is_present: Bool, expected: Int) -> Bool {
  if offset is some(number) { is_present and number == expected } else { not is_present }
}

spec fn are_offsets(offsets: [Int?], stored: [Axis], wanted: [Axis]) -> Bool {
  offsets.size == count_of(wanted) and every point: Point {
    if is_inside(wanted, point) {
      is_offset(
        offsets[position_of(wanted, point)],
        is_stored(stored, wanted, point),
        shares_of(stored, wanted, point),
      )
    }
  }
}

// Whether the wanted entry at a position is found where the point is stored, or is missing if it
// isn't.
pub spec fn Lookup.finds(self, position: Int, stored: [Axis], point: Point) -> Bool {
  if @columns.size == 0 { return false }
  row = @rows.get(position / @columns.size) else return false
  column = @columns.get(position % @columns.size) else return false
  if row is some(a) and column is some(b) {
    is_inside(stored, point) and a + b == position_of(stored, point)
  } else {
    not is_inside(stored, point)
  }
}
