// Where an array's entries are in its list of values. They're in row-major order, so the last axis
// changes fastest.
import ./axis { Axis }
import ./problem { Problem }

// The most items that a List can hold.
const max_entries = 1 << 48

// Picks out an entry, by giving a label for each axis name.
pub type Point = Map<Text, Text>

// The number of entries in an array with these axes.
pub fn entry_count(axes: [Axis]) -> Size fails Problem {
  if axes.any(axis => axis.size() == 0) { return 0 }

  var count: Size = 1
  for axis in axes {
    if axis.size() > max_entries / count { fail :too_large }
    count *= axis.size()
  }

  count
}

pub fn check_distinct(names: [Text]) fails Problem {
  var seen = Set<Text>()
  for name in names {
    if not seen.add(name) { fail :duplicate_axis(name) }
  }
}

pub fn names_of(axes: [Axis]) -> List<Text> { axes.map(axis => axis.name) }

pub fn find_axis(axes: [Axis], name: Str) -> read Axis? {
  axes.first_where(axis => axis.name == name)
}

// The position of the entry at a point.
pub fn locate(axes: [Axis], point: Point) -> Int fails Problem {
  indexes = axes.map(axis => {
    label = point.get(axis.name) else fail Problem.missing_axis(axis.name)
    axis.position(label) else fail Problem.unknown_label(axis.name, label)
  })

  var position = 0
  for at, axis in axes { position = position * axis.size() + indexes[at] }
  position
}
