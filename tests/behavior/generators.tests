// Makes the arrays, orders and policies that the tests try.
import named_axes { Axis, NamedArray, Unmatched }
import random { Rng }
import ./samples { numbered, ones }

// Every order in which some arrays can be multiplied, two at a time.
pub fn all_orders(count: Size) -> List<List<(Int, Int)>> {
  orders_of(List.filled_by(count, n => n), count)
}

fn orders_of(terms: [Int], next: Int) -> List<List<(Int, Int)>> {
  if terms.size == 1 { return [[]] }

  var orders = List<List<(Int, Int)>>()
  for at, right in terms {
    for left in terms[..at] {
      rest = terms.filter(term => term != left and term != right) + [next]
      for order in orders_of(rest, next + 1) { orders.push([(left, right)].list() + order) }
    }
  }

  orders
}

// Any one order, with either term of each pair on the left.
pub fn random_order(edit rng: Rng, count: Size) -> List<(Int, Int)> {
  var terms = List.filled_by(count, n => n), order = List<(Int, Int)>()
  while terms.size > 1 {
    left = terms.swap_remove(rng.below(terms.size))
    right = terms.swap_remove(rng.below(terms.size))
    terms.push(count + order.size)
    order.push((left, right))
  }

  order
}

// A small fill keeps the model's own arithmetic from overflowing.
pub fn with_int_fill(unmatched: Unmatched<i8>) -> Unmatched<Int> {
  match unmatched {
    :refuse => :refuse
    :drop => :drop
    :fill(value) => :fill(value)
  }
}

// Some of the arrays' axis names, in a random order.
pub fn random_names<T: Copy + Owned>(edit rng: Rng, arrays: [NamedArray<T>]) -> List<Text> {
  names = Set.of(arrays.flat_map(array => array.axes.map(axis => axis.name))).keys().sorted()
  shuffled(edit rng, names).filter(_ => rng.below(3) > 0)
}

// Every way to put some items in order.
pub fn permutations<T: Copy + Owned>(items: [T]) -> List<List<T>> {
  if items.is_empty() { return [[]] }

  var orders = List<List<T>>()
  for at, last in items {
    for order in permutations(items[..at].list() + items[at + 1..]) { orders.push(order + [last]) }
  }

  orders
}

pub fn shuffled(edit rng: Rng, items: [Text]) -> List<Text> {
  var order = copy items
  rng.shuffle(edit order)
  order
}

// An array with up to four axes. There are few names and labels, so that arrays often share them.
// If it may be ragged, an axis may lack some of its labels, or all of them.
pub fn random_array<T: Copy + Owned>(
  edit rng: Rng,
  is_ragged: Bool,
  value: fn(edit Rng) -> T,
) -> NamedArray<T> {
  var axes = List<Axis>(), count = 1
  for name in shuffled(edit rng, ["w", "x", "y", "z"]) {
    if rng.below(2) == 0 { continue }
    var labels = shuffled(edit rng, if name < "y" { ["a", "b"] } else { ["a", "b", "c"] })
    if is_ragged and rng.below(3) == 0 { labels.truncate(rng.below(labels.size)) }
    count *= labels.size
    axes.push(Axis(name, labels))
  }

  NamedArray(axes, List.filled_by(count, _ => value(edit rng)))
}

pub fn small_int(edit rng: Rng) -> Int { rng.below(19) - 9 }

// Floats of such different sizes that almost any change to the order of a sum shows.
pub fn awkward_float(edit rng: Rng) -> F64 { (rng.float() - 0.5) * F64(10).powi(rng.below(12)) }

// The same array, with its axes and all of their labels in a random order.
pub fn scrambled<T: Copy + Owned>(edit rng: Rng, array: NamedArray<T>) -> NamedArray<T> {
  var moved = array.reorder_axes(shuffled(edit rng, array.axes.map(axis => axis.name)))
  for axis in array.axes {
    moved = moved.reorder_labels(axis.name, shuffled(edit rng, axis.labels()))
  }

  moved
}

// Some arrays with axes of many sizes, and the names to sum over.
pub fn random_product(edit rng: Rng, count: Size) -> (List<NamedArray<Int>>, List<Text>) {
  axes = List.filled_by(7, n => numbered("axis {n}", 1 + rng.below(5)))
  arrays = List.filled_by(count, _ => ones(axes.filter(_ => rng.below(3) == 0)))
  names = axes.map(axis => axis.name).filter(name => arrays.any(array => array.has_axis(name)))
  (arrays, names.filter(_ => rng.below(4) > 0))
}
