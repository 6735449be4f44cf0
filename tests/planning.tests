import named_axes { Axis, NamedArray, Step, plan, sum_product }
import random { Rng }
import ./model { all_orders }
import ./samples { numbered }

fn ones(axes: [Axis]) -> NamedArray<Int> {
  var count = 1
  for axis in axes { count *= axis.size() }
  NamedArray(axes, List.filled(count, 1))
}

test "a vector is multiplied first, so that no matrix is built" {
  (a, b, c) = (numbered("a", 20), numbered("b", 30), numbered("c", 40))
  arrays = [ones([a, b]), ones([b, c]), ones([c])]
  expect plan(arrays, over: ["b", "c"]).steps == [
    Step { left: 1, right: 2, axes: ["b"], size: 30 },
    Step { left: 0, right: 3, axes: ["a"], size: 20 },
  ]
  expect plan(arrays, over: ["b", "c"]).largest_intermediate() == 30
  expect plan(arrays, over: ["b", "c"], order: [(0, 1), (3, 2)]).largest_intermediate() == 800
}

test "one array needs no multiplication" {
  planned = plan([ones([numbered("x", 3)])], over: ["x"])
  expect planned.steps.is_empty() and planned.largest_intermediate() == 0
}

test "sizes are those of the matched axes" {
  arrays = [ones([numbered("x", 2)]), ones([numbered("x", 5)])]
  expect plan(arrays, over: [], :drop).steps[0].size == 2
  expect plan(arrays, over: [], :fill(0)).steps[0].size == 5
}

// The size of an order's largest intermediate array, and its number of multiplications.
fn cost_of(arrays: [NamedArray<Int>], over: [Text], order: [(Int, Int)]) -> (Int, Int) {
  sizes = Map.of(arrays.flat_map(array => array.axes), axis => (axis.name, axis.size()))
  var groups = List.filled_by(arrays.size, at => [at].list()), peak = 0, work = 0
  for step, (left, right) in order {
    group = groups[left] + groups[right]
    work += size_of(
      sizes,
      axes_left(arrays, over, groups[left]).union(axes_left(arrays, over, groups[right])),
    )
    if step < order.size - 1 {
      peak = max(peak, size_of(sizes, axes_left(arrays, over, group)))
    }

    groups.push(group)
  }

  (peak, work)
}

// The axes of some arrays that can't be summed yet.
fn axes_left(arrays: [NamedArray<Int>], over: [Text], group: [Int]) -> Set<Text> {
  var inside = Set<Text>(), outside = Set<Text>()
  for at, array in arrays {
    edit side = if group.has(at) { inside } else { outside }
    for axis in array.axes { side.add(axis.name) }
  }

  inside.filter(name => outside.has(name) or not over.has(name))
}

fn size_of(sizes: Map<Text, Size>, names: Set<Text>) -> Int {
  var size = 1
  for name in names { size *= sizes[name] }
  size
}

// Some arrays with axes of many sizes, and the names to sum over.
fn random_product(edit rng: Rng, count: Size) -> (List<NamedArray<Int>>, List<Text>) {
  axes = List.filled_by(7, n => numbered("axis {n}", 1 + rng.below(5)))
  arrays = List.filled_by(count, _ => ones(axes.filter(_ => rng.below(3) == 0)))
  names = axes.map(axis => axis.name).filter(name => arrays.any(array => array.has_axis(name)))
  (arrays, names.filter(_ => rng.below(4) > 0))
}

test "no order has smaller intermediates, or as small ones with less work" (seed: u64) {
  var rng = random.new(seed)
  (arrays, over) = random_product(edit rng, 2 + rng.below(4))
  planned = plan(arrays, over)
  cost = cost_of(arrays, over, planned.steps.map(step => (step.left, step.right)))
  expect cost == all_orders(arrays.size).map(order => cost_of(arrays, over, order)).min()
  expect planned.largest_intermediate() == cost.0
}

test "a product follows its plan" {
  // From left to right, all 50 axes would be multiplied out before any could be summed.
  blocks = List.filled_by(5, block => ones(List.filled_by(10, n => numbered("bit {block}.{n}", 2))))
  names = blocks.flat_map(array => array.axes.map(axis => axis.name))
  expect sum_product(blocks + blocks, over: names).values() == [1 << 50]
}

test "a long chain of matrices in any order is multiplied from its vector" (seed: u64) {
  var rng = random.new(seed)
  axes = List.filled_by(31, n => numbered("state {n}", 4 + rng.below(6)))
  var arrays = List.filled_by(30, n => ones([axes[n], axes[n + 1]])) + [ones([axes[0]])]
  rng.shuffle(edit arrays)
  expect plan(arrays, over: axes[..30].map(axis => axis.name)).largest_intermediate() <= 9
}

test "many arrays that share no axes are multiplied from the smallest up" {
  arrays = [ones([numbered("long", 100)])].list() + List.filled(30, NamedArray.scalar(2))
  expect plan(arrays, over: []).largest_intermediate() == 1
  expect sum_product(arrays, over: []).values() == List.filled(100, 1 << 30)
}
