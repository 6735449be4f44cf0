// What it means for a value to be under some labels. These definitions are only for claims.
import ../axis { Axis, are_same_axes, has_distinct_names, labels_within, names_within }

// Picks out an entry, by giving a label for each axis name. It may name other axes too.
pub type Point = SpecMap<Text, Text>

// Whether the point gives one of this axis's labels.
pub spec fn is_on(axis: Axis, point: Point) -> Bool {
  point.get(axis.name) is some(label) and axis.has(label)
}

// Whether an array with these axes has an entry at the point.
pub spec fn is_inside(axes: [Axis], point: Point) -> Bool {
  every axis in axes { is_on(axis, point) }
}

// Whether there's one label for each axis, in order, and each axis has its label.
pub spec fn are_on(axes: [Axis], labels: [Text]) -> Bool {
  labels.size == axes.size and every at, axis in axes { axis.has(labels[at]) }
}

// Whether the labels are those that the point gives the axes, in order.
pub spec fn are_labels_of(labels: [Text], axes: [Axis], point: Point) -> Bool {
  labels.size == axes.size and every at, axis in axes { point.get(axis.name) == labels[at] }
}

pub spec fn index_on(axis: Axis, point: Point) -> Int {
  claim if is_on(axis, point) { 0 <= result < axis.size() } else { result == 0 }

  label = point.get(axis.name) else return 0
  axis.position(label) else 0
}

pub spec fn count_of(axes: [Axis]) -> Int {
  claim result >= 0
  claim (result == 0) == any axis in axes { axis.size() == 0 }

  last = axes.last() else return 1
  count_of(axes[..axes.size - 1]) * last.size()
}

// Where the entry at a point comes in row-major order.
pub spec fn position_of(axes: [Axis], point: Point) -> Int {
  claim if is_inside(axes, point) { 0 <= result < count_of(axes) }

  last = axes.last() else return 0
  position_of(axes[..axes.size - 1], point) * last.size() + index_on(last, point)
}

// The point whose entry comes at a position. So a claim about every point covers every value.
pub spec fn point_at(axes: [Axis], position: Int) -> Point {
  last = axes.last() else return Point()
  if position < 0 or last.size() == 0 { return Point() }
  point_at(axes[..axes.size - 1], position / last.size())
    .with_entry(last.name, last.labels()[position % last.size()])
}

// The value at a point, or none if the axes have no entry there.
pub spec fn value_in<T: Copy + Owned>(values: [T], axes: [Axis], point: Point) -> T? {
  if is_inside(axes, point) { try values.get(position_of(axes, point)) } else { none }
}

// What the point's label on one named axis adds to its position.
pub spec fn share_of(axes: [Axis], name: Str, point: Point) -> Int {
  claim if every axis in axes { axis.name != name } { result == 0 }

  last = axes.last() else return 0
  own = if last.name == name { index_on(last, point) } else { 0 }
  share_of(axes[..axes.size - 1], name, point) * last.size() + own
}

// What its labels on all the wanted axes add to its stored position.
pub spec fn shares_of(stored: [Axis], wanted: [Axis], point: Point) -> Int {
  last = wanted.last() else return 0
  shares_of(stored, wanted[..wanted.size - 1], point) + share_of(stored, last.name, point)
}

// Whether the point's labels on the wanted axes are stored, where those axes are.
pub spec fn is_stored(stored: [Axis], wanted: [Axis], point: Point) -> Bool {
  every axis in stored {
    every other in wanted {
      if axis.name == other.name { is_on(axis, point) }
    }
  }
}

pub proof fn share_by_stride(axes: [Axis], at: Int, point: Point) {
  require 0 <= at < axes.size, has_distinct_names(axes)
  claim share_of(axes, axes[at].name, point) == index_on(axes[at], point) * count_of(axes[at + 1..])

  if at < axes.size - 1 { share_by_stride(axes[..axes.size - 1], at, point) }
}

proof fn shares_of_last(stored: [Axis], wanted: [Axis], point: Point) {
  require stored.size > 0, has_distinct_names(wanted)

  spec last = stored[stored.size - 1]
  spec own = if any axis in wanted { axis.name == last.name } { index_on(last, point) } else { 0 }
  claim shares_of(stored, wanted, point)
    == shares_of(stored[..stored.size - 1], wanted, point) * last.size() + own

  if wanted.size > 0 { shares_of_last(stored, wanted[..wanted.size - 1], point) }
}

// The order of the wanted axes doesn't matter: their shares add up to the stored position.
proof fn shares_add_up(stored: [Axis], wanted: [Axis], point: Point) {
  require has_distinct_names(wanted), names_within(stored, wanted)
  claim shares_of(stored, wanted, point) == position_of(stored, point)

  if stored.size > 0 {
    shares_add_up(stored[..stored.size - 1], wanted, point)
    shares_of_last(stored, wanted, point)
  }
}

pub proof fn row_and_column(row: Int, column: Int, columns: Int) {
  require row >= 0, 0 <= column < columns
  claim (row * columns + column) / columns == row and (row * columns + column) % columns == column
}

// A point's place in a table whose columns are the last wanted axis, and where that's stored.
pub proof fn split_at_last(stored: [Axis], wanted: [Axis], point: Point) {
  require has_distinct_names(wanted), names_within(stored, wanted), is_inside(wanted, point)

  spec rows = wanted[..max(wanted.size - 1, 0)]
  spec columns = wanted[max(wanted.size - 1, 0)..]
  claim is_inside(rows, point) and is_inside(columns, point)
  claim position_of(wanted, point) / count_of(columns) == position_of(rows, point)
  claim position_of(wanted, point) % count_of(columns) == position_of(columns, point)
  claim shares_of(stored, rows, point) + shares_of(stored, columns, point)
    == position_of(stored, point)
  claim is_inside(stored, point)
    == (is_stored(stored, rows, point) and is_stored(stored, columns, point))

  shares_add_up(stored, wanted, point)
}

// Only the labels on an array's own axes matter.
pub proof fn same_labels_same_position(axes: [Axis], a: Point, b: Point) {
  claim if every axis in axes { a.get(axis.name) == b.get(axis.name) } {
    position_of(axes, a) == position_of(axes, b)
  }
}

// And no two entries share a position.
pub proof fn same_position_same_labels(axes: [Axis], a: Point, b: Point) {
  require is_inside(axes, a), is_inside(axes, b), position_of(axes, a) == position_of(axes, b)
  claim every axis in axes { a.get(axis.name) == b.get(axis.name) }

  if axes.last() is some(last) {
    spec rest = axes[..axes.size - 1]
    same_position_same_labels(rest, a, b)
  }
}

pub proof fn count_of_both(a: [Axis], b: [Axis]) {
  claim count_of(a + b) == count_of(a) * count_of(b)

  if b.size > 0 { count_of_both(a, b[..b.size - 1]) }
}

// Unless there are no entries at all, leaving axes out can only leave fewer.
pub proof fn count_of_parts(axes: [Axis], split: Int) {
  require 0 <= split <= axes.size
  claim count_of(axes) == count_of(axes[..split]) * count_of(axes[split..])
  claim if count_of(axes) > 0 {
    count_of(axes[..split]) <= count_of(axes) and count_of(axes[split..]) <= count_of(axes)
  }
}

proof fn count_without(axes: [Axis], at: Int) {
  require 0 <= at < axes.size
  claim count_of(axes) == count_of(axes.without(at)) * axes[at].size()

  count_of_parts(axes, at + 1)
  count_of_both(axes[..at], axes[at + 1..])
}

// Nor can leaving labels out, or reordering anything, make more entries.
pub proof fn count_within(axes: [Axis], others: [Axis]) {
  require has_distinct_names(axes), labels_within(axes, others), count_of(others) > 0
  decreases axes.size
  claim count_of(axes) <= count_of(others)

  if axes.last() is some(last) and others.find_where(other => last.is_within(other)) is some(at) {
    count_without(others, at)
    last.size_within(others[at])
    count_within(axes[..axes.size - 1], others.without(at))
  }
}

pub proof fn same_axes_same_count(a: [Axis], b: [Axis]) {
  require are_same_axes(a, b)
  claim count_of(a) == count_of(b)

  if count_of(a) > 0 { count_within(b, a) }
  prove every one in b {
    any other in a { one.size() <= other.size() and other.size() <= one.size() }
  } by {
    if a.first_where(other => one.is_within(other)) is some(other) {
      one.size_within(other)
      other.size_within(one)  // Each is within the other, so they have the same size.
    }
  }
}

pub proof fn point_at_is_there(axes: [Axis], position: Int) {
  require has_distinct_names(axes), 0 <= position < count_of(axes)
  claim is_inside(axes, point_at(axes, position))
  claim position_of(axes, point_at(axes, position)) == position

  if axes.last() is some(last) {
    spec rest = axes[..axes.size - 1]
    point_at_is_there(rest, position / last.size())
    same_labels_same_position(
      rest,
      point_at(rest, position / last.size()),
      point_at(axes, position),
    )
  }
}

pub proof fn equal_axes_same_places(a: [Axis], b: [Axis]) {
  require a == b
  claim count_of(a) == count_of(b)
  claim every point: Point {
    is_inside(a, point) == is_inside(b, point) and position_of(a, point) == position_of(b, point)
  }

  if a.size > 0 { equal_axes_same_places(a[..a.size - 1], b[..b.size - 1]) }
}
