// A slow, plain model of the arrays, written from SPEC.md. It knows nothing of order: an array is
// a map from labels to values.
import named_axes { Axis, NamedArray, Row, Unmatched, Unpaired }

// Pairs of an axis name and a label, sorted by name.
pub type Key = List<(Text, Text)>

pub data Model<T: Copy + Owned> { labels: Map<Text, Set<Text>>, entries: Map<Key, T> }

// Every way to choose one label from each axis.
pub fn keys_of(labels: Map<Text, Set<Text>>) -> List<Key> {
  var keys: List<Key> = [[]]
  for name in labels.keys().sorted() {
    keys = keys.flat_map(key => labels[name].map(label => key + [(name, label)]))
  }

  keys
}

// Reads an array by its labels alone.
pub fn model_of<T: Copy + Owned>(array: NamedArray<T>) -> Model<T> {
  labels = Map.of(array.axes, axis => (axis.name, Set.of(axis.labels())))
  entries =
    Map.of(keys_of(labels), key => (key, array.at(key.map(pair => (pair.0[..], pair.1[..])))))
  Model { labels, entries }
}

// The labels that a result has on each axis, or none if the arrays are to be refused.
pub fn matched_labels(models: [Model<Int>], unmatched: Unmatched<Int>) -> Map<Text, Set<Text>>? {
  var matched = Map<Text, Set<Text>>()
  for model in models {
    for name, labels in model.labels {
      edit kept = matched.get_or_insert(name, Set())
      for label in labels {
        is_matched =
          models.all(other => not other.labels.has(name) or other.labels[name].has(label))
        if not is_matched and unmatched is :refuse { return none }
        if is_matched or unmatched is :fill(_) { kept.add(label) }
      }
    }
  }

  matched
}

// What an operand contributes under a key, which may name more axes than the operand has.
pub fn value_under(model: Model<Int>, key: Key, unmatched: Unmatched<Int>) -> Int {
  if model.entries.get(key.filter(pair => model.labels.has(pair.0))) is some(value) { return value }
  :fill(value) = unmatched else panic("the key has an unmatched label")
  value
}

pub fn sum_of(model: Model<Int>, over: [Text]) -> Model<Int> {
  labels = model.labels.filter((name, _) => not over.has(name))
  var entries = Map.of(keys_of(labels), key => (key, 0))
  for key, value in model.entries { entries[key.filter(pair => labels.has(pair.0))] += value }
  Model { labels, entries }
}

// Builds the whole product, and then sums it. It's none if the arrays are to be refused.
pub fn sum_product_of(
  models: [Model<Int>],
  over: [Text],
  unmatched: Unmatched<Int>,
) -> Model<Int>? {
  labels = try matched_labels(models, unmatched)
  entries = Map.of(keys_of(labels), key => {
    var product = 1
    for model in models { product *= value_under(model, key, unmatched) }
    (key, product)
  })

  sum_of(Model { labels, entries }, over)
}

// The array that some rows make on these axes, or none if they're to be refused.
pub fn from_rows_of(
  rows: [Row<Int>],
  axes: [Axis],
  is_added: Bool,
  is_dropped: Bool,
  fill: Int?,
) -> Model<Int>? {
  labels = Map.of(axes, axis => (axis.name, Set.of(axis.labels())))
  keyed = rows.map(row => {
    (List.filled_by(axes.size, at => (axes[at].name, row.labels[at])).sorted(), row.value)
  })

  keys = keys_of(labels)
  if not is_dropped and keyed.any(row => not keys.has(row.0)) { return none }

  var entries = Map<Key, Int>()
  for key in keys {
    values = keyed.filter(row => row.0 == key).map(row => row.1)
    if values.size > 1 and not is_added { return none }
    entries[key] = if values.is_empty() { try fill } else { values.sum() }
  }

  Model { labels, entries }
}

// The pairs that a roll-up goes by, after the choices. It's none if they're to be refused.
pub fn settled_pairs(
  labels: Set<Text>,
  pairs: [(Text, Text)],
  unpaired: Unpaired,
  unmatched: Unmatched<Int>,
) -> List<(Text, Text)>? {
  if pairs.any(a => pairs.any(b => a.0 == b.0 and a.1 != b.1)) { return none }
  if unmatched is :refuse and pairs.any(pair => not labels.has(pair.0)) { return none }

  var settled = pairs.filter(pair => labels.has(pair.0) or unmatched is :fill(_))
  for label in labels {
    if pairs.any(pair => pair.0 == label) { continue }
    if unpaired is :refuse { return none }
    if unpaired is :catch_all(group) { settled.push((label, group)) }
  }

  Set.of(settled).keys()
}

pub fn roll_up_of(
  model: Model<Int>,
  name: Str,
  into: Str,
  settled: [(Text, Text)],
  unmatched: Unmatched<Int>,
) -> Model<Int> {
  var labels = model.labels.filter((other, _) => other != name)
  labels[into] = Set.of(settled.map(pair => pair.1))
  entries = Map.of(keys_of(labels), key => {
    rest = key.filter(pair => pair.0 != into)
    members = settled.filter(pair => key.has((into, pair.1)))
    (key, members.sum(pair => value_under(model, (rest + [(name, pair.0)]).sorted(), unmatched)))
  })

  Model { labels, entries }
}

// The labels of an axis that have the largest or the smallest value under a key for the other axes.
// If any have a NaN, it's those.
pub fn extreme_labels<T: Copy + Owned + Ordered + Equal>(
  model: Model<T>,
  name: Str,
  key: Key,
  is_largest: Bool,
) -> List<Text> {
  values = Map.of(model.labels[name].keys(), label => {
    (label, model.entries[(key + [(name, label)]).sorted()])
  })

  nans = values.filter((_, value) => value != value)
  if not nans.is_empty() { return nans.keys() }
  values
    .filter((_, own) => not values.any((_, other) => if is_largest {
      other > own
    } else {
      other < own
    }))
    .keys()
}
