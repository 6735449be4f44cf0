// Where an array's entries are in its list of values. They're in row-major order, so the last axis
// changes fastest.
import ./axis { Axis }
import ./problem { Problem }

// The most items that a List can hold.
const max_entries = 1 << 48

// Picks out an entry, by giving a label for each axis name.
pub type Point = Map<Text, Text>

// The number of entries in an array with these axes.
pub fn entry_count(axes: [Axis]) -> Size fails Problem {
  if axes.any(axis => axis.size() == 0) { return 0 }

  var count: Size = 1
  for axis in axes {
    if axis.size() > max_entries / count { fail :too_large }
    count *= axis.size()
  }

  count
}

pub fn check_distinct(names: [Text]) fails Problem {
  var seen = Set<Text>()
  for name in names {
    if not seen.add(name) { fail :duplicate_axis(name) }
  }
}

pub fn names_of(axes: [Axis]) -> List<Text> { axes.map(axis => axis.name) }

pub fn find_axis(axes: [Axis], name: Str) -> read Axis? {
  axes.first_where(axis => axis.name == name)
}

// The position of the entry at a point.
pub fn locate(axes: [Axis], point: Point) -> Int fails Problem {
  indexes = axes.map(axis => {
    label = point.get(axis.name) else fail Problem.missing_axis(axis.name)
    axis.position(label) else fail Problem.unknown_label(axis.name, label)
  })

  var position = 0
  for at, axis in axes { position = position * axis.size() + indexes[at] }
  position
}

// The values of an array with the `stored` axes, laid out for the `wanted` ones. An entry whose
// labels aren't all stored gets `fill`.
pub fn rearranged<T: Copy + Owned>(values: [T], stored: [Axis], wanted: [Axis], fill: T?) -> List<T>
    fails Problem {
  lookup = Lookup(stored, wanted)
  tabulate(
    lookup.rows.size,
    lookup.columns.size,
    (row, column) => lookup.value(values, row, column, fill),
  )
}

// Says where to find each entry of a wanted layout among the values of a stored one.
//
// The wanted entries are taken as a table, whose columns are the labels of their last axis. An
// entry's stored position is the sum of its row's offset and its column's. An offset is none if it
// has a label that isn't stored.
pub type Lookup { pub readonly rows: List<Int?>, pub readonly columns: List<Int?> }

// Each stored axis has to be wanted. The values are spread along a wanted one that isn't stored.
pub fn Lookup.new(stored: [Axis], wanted: [Axis]) -> Lookup fails Problem {
  // With no entries to find, the other axes could still have too many combinations to list.
  if entry_count(wanted) == 0 { return Lookup { rows: [], columns: [] } }

  split = max(wanted.size - 1, 0)
  Lookup { rows: offsets(stored, wanted[..split]), columns: offsets(stored, wanted[split..]) }
}

pub fn Lookup.value<T: Copy + Owned>(self, values: [T], row: Int, column: Int, fill: T?) -> T {
  if add_offsets(@rows[row], @columns[column]) is some(position) { return values[position] }
  fill else panic("a label is only ever missing if there's a value to fill it with")
}

// Lists a table's cells, row by row.
pub fn tabulate<T: Owned, E>(rows: Size, columns: Size, cell: fn(Int, Int) -> T fails E) -> List<T>
    fails E {
  var cells = List<T>()
  cells.reserve(rows * columns)
  for row in 0..rows {
    for column in 0..columns { cells.push(cell(row, column)) }
  }

  cells
}

// For each combination of the wanted axes' labels, what it adds to a stored position.
fn offsets(stored: [Axis], wanted: [Axis]) -> List<Int?> fails Problem {
  var combined: List<Int?> = [0]
  for axis in wanted {
    steps = label_offsets(stored, axis)
    combined = tabulate(combined.size, steps.size, (i, j) => add_offsets(combined[i], steps[j]))
  }

  combined
}

// For each label of a wanted axis, what it adds to a stored position.
fn label_offsets(stored: [Axis], wanted: Axis) -> List<Int?> fails Problem {
  at = stored.find_where(axis => axis.name == wanted.name)
    else return List.filled(wanted.size(), some(0))

  stride = entry_count(stored[at + 1..])
  wanted.labels().map(label => stored[at].position(label).map(index => index * stride))
}

fn add_offsets(a: Int?, b: Int?) -> Int? { (try a) + (try b) }
