import ./problem { Problem }

// A name, and some different labels in order. Copies of an axis share its labels.
pub type Axis {
  pub readonly name: Text,
  ordered: Frozen<List<Text>>,
  positions: Frozen<Map<Text, Size>>,
}

pub Axis is Equal

// Refuses a label that's there twice, since it couldn't say which entry is meant.
pub fn Axis.new(name: Str, take labels: List<Text>) -> Axis fails Problem {
  var positions = Map<Text, Size>()
  for position, label in labels {
    if positions.has(label) { fail :duplicate_label(name, label) }
    positions[label] = position
  }

  Axis { name, ordered: Frozen.of(labels), positions: Frozen.of(positions) }
}

pub fn Axis.labels(self) -> [Text] { @ordered.value }

pub fn Axis.size(self) -> Size { @ordered.size }

pub fn Axis.has(self, label: Str) -> Bool { @positions.has(label) }

pub fn Axis.position(self, label: Str) -> Size? { try @positions.get(label) }

// An axis with the same labels and another name.
internal fn Axis.renamed(self, name: Str) -> Axis { Axis { ..self, name } }

// The first of this axis's labels that the other lacks.
internal fn Axis.label_not_in(self, other: Axis) -> Text? {
  try @labels().first_where(label => not other.has(label))
}

// This axis without the labels that the other lacks.
internal fn Axis.intersection(self, other: Axis) -> Axis {
  Axis.of_distinct(@name, @labels().filter(label => other.has(label)))
}

// This axis, followed by the labels that only the other has.
internal fn Axis.union(self, other: Axis) -> Axis {
  Axis.of_distinct(@name, @labels() + other.labels().filter(label => not @has(label)))
}

fn Axis.of_distinct(name: Str, take labels: List<Text>) -> Axis {
  Axis(name, labels) catch _ { panic("the labels of an axis are all different") }
}

// This axis with its labels sorted, which is the same whatever order they were given in.
internal fn Axis.sorted(self) -> Axis {
  if @labels().is_sorted() { self } else { Axis.of_distinct(@name, @labels().sorted()) }
}
