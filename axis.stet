import ./problem { Problem }

// A name, and some different labels in order. Copies of an axis share its labels.
pub type Axis {
  pub readonly name: Text,
  ordered: Frozen<List<Text>>,
  positions: Frozen<Map<Text, Size>>,
}
  claim every at, label in @ordered.value { @positions.get(label) == at }
  claim every label, at in @positions.value { at < @ordered.size and @ordered[at] == label }

pub Axis is Equal

// Refuses a label that's there twice, since it couldn't say which entry is meant.
pub fn Axis.new(name: Str, take labels: List<Text>) -> Axis fails Problem {
  claim succeeds == are_distinct(old labels)
  claim if succeeds { result.name == name and result.labels() == old labels }

  var positions = Map<Text, Size>()
  for position, label in labels {
    invariant every known, at in positions { at < position and labels[at] == known }

    if positions.has(label) { fail :duplicate_label(name, label) }
    positions[label] = position
  }

  Axis { name, ordered: Frozen.of(labels), positions: Frozen.of(positions) }
}

pub fn Axis.labels(self) -> [Text] { @ordered.value }

pub fn Axis.size(self) -> Size {
  claim result == @labels().size

  @ordered.size
}

pub fn Axis.has(self, label: Str) -> Bool {
  claim result == @labels().has(label)

  @positions.has(label)
}

pub fn Axis.position(self, label: Str) -> Size? {
  claim if result is some(at) { at < @size() and @labels()[at] == label } else { not @has(label) }

  try @positions.get(label)
}

// An axis with the same labels and another name.
internal fn Axis.renamed(self, name: Str) -> Axis { Axis { ..self, name } }

// The first of this axis's labels that the other lacks.
internal fn Axis.label_not_in(self, other: Axis) -> Text? {
  claim if result is some(label) {
    @has(label) and not other.has(label)
  } else {
    every label: Text {
      if @has(label) { other.has(label) }
    }
  }

  try @labels().first_where(label => not other.has(label))
}

// This axis without the labels that the other lacks.
internal fn Axis.intersection(self, other: Axis) -> Axis {
  claim result.name == @name
  claim every label: Text { result.has(label) == (@has(label) and other.has(label)) }
  claim result.labels() == @labels().filter(label => other.has(label))

  Axis.of_distinct(@name, @labels().filter(label => other.has(label)))
}

// This axis, followed by the labels that only the others have. It takes them all at once, since
// adding one axis at a time would copy the labels so far for each.
internal fn Axis.union(self, others: [Axis]) -> Axis {
  claim result.name == @name
  claim every label: Text {
    result.has(label) == (@has(label) or any other in others { other.has(label) })
  }

  if others.all(other => other.labels() == @labels()) { return self }

  var ordered = copy @ordered.value, positions = copy @positions.value
  for other in others {
    for label in other.labels() {
      if positions.has(label) { continue }
      positions[label] = ordered.size
      ordered.push(label)
    }
  }

  Axis { name: @name, ordered: Frozen.of(ordered), positions: Frozen.of(positions) }
}

// This axis with its labels sorted, which is the same whatever order they were given in.
internal fn Axis.sorted(self) -> Axis {
  claim result.is_within(self) and @is_within(result)
  claim result.labels().is_sorted()

  if @labels().is_sorted() { self } else { Axis.of_distinct(@name, @labels().sorted()) }
}

fn Axis.of_distinct(name: Str, take labels: List<Text>) -> Axis {
  Axis(name, labels) catch _ { panic("the labels of an axis are all different") }
}

// Where each of some axes is, by its name. A product may have too many to search through.
pub fn places_of(axes: [Axis]) -> Map<Text, Size> {
  proved require has_distinct_names(axes)
  claim are_places(result, axes)

  var places = Map<Text, Size>()
  for at, axis in axes {
    invariant are_places(places, axes[..at])

    places[axis.name] = at
  }

  places
}

pub spec fn are_places(places: Map<Text, Size>, axes: [Axis]) -> Bool {
  (every at, axis in axes { places.get(axis.name) == at })
    and every name, at in places { at < axes.size and axes[at].name == name }
}

pub spec fn are_distinct(texts: [Text]) -> Bool {
  every j in 0..texts.size {
    every i in 0..j { texts[i] != texts[j] }
  }
}

pub spec fn has_distinct_names(axes: [Axis]) -> Bool {
  every j in 0..axes.size {
    every i in 0..j { axes[i].name != axes[j].name }
  }
}

pub spec fn names_axis(axes: [Axis], name: Str) -> Bool {
  any axis in axes { axis.name == name }
}

// Whether each of some axes has the name of one of the others.
pub spec fn names_within(axes: [Axis], others: [Axis]) -> Bool {
  every axis in axes {
    any other in others { other.name == axis.name }
  }
}

// Whether the other axis has this one's name and all of its labels.
pub spec fn Axis.is_within(self, other: Axis) -> Bool {
  @name == other.name and every label: Text {
    if @has(label) { other.has(label) }
  }
}

// Whether each of some axes is within one of the others.
pub spec fn labels_within(axes: [Axis], others: [Axis]) -> Bool {
  every axis in axes {
    any other in others { axis.is_within(other) }
  }
}

// Whether two lists have the same axes and labels, in any order.
pub spec fn are_same_axes(a: [Axis], b: [Axis]) -> Bool {
  has_distinct_names(a) and has_distinct_names(b) and labels_within(a, b) and labels_within(b, a)
}

pub proof fn Axis.size_within(self, other: Axis) {
  require @is_within(other)
  claim @size() <= other.size()

  pigeonhole(@labels(), label => label, other.labels())
}

pub proof fn Axis.same_size_same_labels(self, other: Axis) {
  require @is_within(other), @size() >= other.size()
  claim other.is_within(self)

  pigeonhole(@labels(), label => label, other.labels())
}

pub proof fn Axis.labels_reordered(self, other: Axis) {
  require @is_within(other), other.is_within(self)
  claim is_permutation(@labels(), other.labels())

  prove every label: Text {
    @labels().count_of(label) == if @has(label) { 1 } else { 0 }
  }
}

pub proof fn Axis.labels_among(self, other: Axis) {
  require @is_within(other)

  spec shared = other.labels().filter(label => @has(label))
  claim is_permutation(@labels(), shared)

  prove every label: Text {
    shared.count_of(label) == if @has(label) { 1 } else { 0 }
  }
}
