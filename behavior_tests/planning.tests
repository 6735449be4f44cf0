import named_axes { Axis, NamedArray, Step, Unmatched, plan, sum_product }
import random { Rng }
import ./generators {
  all_orders, random_array, random_names, random_order, shuffled, small_int, with_int_fill,
}
import ./samples { numbered }

fn ones(axes: [Axis]) -> NamedArray<Int> {
  var count = 1
  for axis in axes { count *= axis.size() }
  NamedArray(axes, List.filled(count, 1))
}

test "a vector is multiplied first, so that no matrix is built" {
  (a, b, c) = (numbered("a", 20), numbered("b", 30), numbered("c", 40))
  arrays = [ones([a, b]), ones([b, c]), ones([c])]
  expect plan(arrays, over: ["b", "c"]).steps == [
    Step { left: 1, right: 2, axes: ["b"], size: 30 },
    Step { left: 0, right: 3, axes: ["a"], size: 20 },
  ]
  expect plan(arrays, over: ["b", "c"]).largest_intermediate() == 30
  expect plan(arrays, over: ["b", "c"], order: [(0, 1), (3, 2)]).largest_intermediate() == 800
}

test "one array needs no multiplication" {
  planned = plan([ones([numbered("x", 3)])], over: ["x"])
  expect planned.steps.is_empty() and planned.largest_intermediate() == 0
}

test "sizes are those of the matched axes" {
  arrays = [ones([numbered("x", 2)]), ones([numbered("x", 5)])]
  expect plan(arrays, over: [], :drop).steps[0].size == 2
  expect plan(arrays, over: [], :fill(0)).steps[0].size == 5
}

test "a plan refuses an unmatched label unless it's to be dropped or filled" {
  arrays = [ones([numbered("x", 2)]), ones([numbered("x", 3)])]
  expect plan(arrays, over: []) fails :unmatched_label("x", "2")
  expect plan(arrays.reversed(), over: ["x"], :refuse, [(0, 1)]) fails :unmatched_label("x", "2")
}

test "a plan is refused just when its product is, and for the same reason" (
  seed: u64,
  policy: Unmatched<i8>,
) {
  unmatched = with_int_fill(policy)
  var rng = random.new(seed)
  arrays = List.filled_by(rng.below(5), _ => random_array(edit rng, true, small_int))

  // Now and then an axis is unknown or named twice, or the order is for too many arrays.
  var over = random_names(edit rng, arrays)
  if rng.below(6) == 0 { over.push("x") }
  order = if rng.below(2) == 0 { none } else { random_order(edit rng, arrays.size + rng.below(2)) }

  product = sum_product(arrays, over, unmatched, order) catch problem {
    expect plan(arrays, over, unmatched, order) fails same and same == problem
    return
  }

  if plan(arrays, over, unmatched, order).steps.last() is some(last) {
    expect last.axes == product.axes.map(axis => axis.name) and last.size == product.values().size
  }
}

test "a plan can't list a step that's too large, even if an empty axis means it's never taken" {
  bits = List.filled_by(70, n => numbered("bit {n}", 2))
  arrays = List.filled_by(3, n => NamedArray<Int>.new(bits + [numbered("empty {n}", 0)], []))
  over = bits.map(axis => axis.name) + List.filled_by(3, n => "empty {n}")
  expect sum_product(arrays, over).values() == [0]
  expect plan(arrays, over) fails :too_large
}

// The size of an order's largest intermediate array, and its number of multiplications.
fn cost_of(arrays: [NamedArray<Int>], over: [Text], order: [(Int, Int)]) -> (Int, Int) {
  sizes = Map.of(arrays.flat_map(array => array.axes), axis => (axis.name, axis.size()))
  var groups = List.filled_by(arrays.size, at => [at].list()), peak = 0, work = 0
  for step, (left, right) in order {
    group = groups[left] + groups[right]
    work += size_of(
      sizes,
      axes_left(arrays, over, groups[left]).union(axes_left(arrays, over, groups[right])),
    )
    if step < order.size - 1 {
      peak = max(peak, size_of(sizes, axes_left(arrays, over, group)))
    }

    groups.push(group)
  }

  (peak, work)
}

// The axes of some arrays that can't be summed yet.
fn axes_left(arrays: [NamedArray<Int>], over: [Text], group: [Int]) -> Set<Text> {
  var inside = Set<Text>(), outside = Set<Text>()
  for at, array in arrays {
    edit side = if group.has(at) { inside } else { outside }
    for axis in array.axes { side.add(axis.name) }
  }

  inside.filter(name => outside.has(name) or not over.has(name))
}

fn size_of(sizes: Map<Text, Size>, names: Set<Text>) -> Int {
  var size = 1
  for name in names { size *= sizes[name] }
  size
}

// Some arrays with axes of many sizes, and the names to sum over.
fn random_product(edit rng: Rng, count: Size) -> (List<NamedArray<Int>>, List<Text>) {
  axes = List.filled_by(7, n => numbered("axis {n}", 1 + rng.below(5)))
  arrays = List.filled_by(count, _ => ones(axes.filter(_ => rng.below(3) == 0)))
  names = axes.map(axis => axis.name).filter(name => arrays.any(array => array.has_axis(name)))
  (arrays, names.filter(_ => rng.below(4) > 0))
}

test "no order has smaller intermediates, or as small ones with less work" (seed: u64) {
  var rng = random.new(seed)
  (arrays, over) = random_product(edit rng, 2 + rng.below(4))
  planned = plan(arrays, over)
  cost = cost_of(arrays, over, planned.steps.map(step => (step.left, step.right)))
  expect cost == all_orders(arrays.size).map(order => cost_of(arrays, over, order)).min()
  expect cost == least_cost(arrays, over)
  expect planned.largest_intermediate() == cost.0
}

// The best cost of any order, for more arrays than `all_orders` can list. It finds the least room
// that any order fits in, and then the least work in that room.
fn least_cost(arrays: [NamedArray<Int>], over: [Text]) -> (Int, Int) {
  sizes = Map.of(arrays.flat_map(array => array.axes), axis => (axis.name, axis.size()))

  // A group's number has a bit for each of its arrays.
  members = List.filled_by(arrays.size, at => at)
  axes = List.filled_by(
    1 << arrays.size,
    group => axes_left(arrays, over, members.filter(at => (group >> at) % 2 == 1)),
  )

  entries = axes.map(names => size_of(sizes, names))
  rooms = Set.of([0].list() + entries).keys().sorted()
  room = rooms[rooms.partition_point(tried => least_work(entries, tried, (_, _) => 0) is none)]
  work = least_work(entries, room, (left, right) => size_of(sizes, axes[left].union(axes[right])))
  (room, work else panic("some order fits"))
}

// The least work that multiplies all the arrays, or none if no order keeps each intermediate array
// within `room`. `entries` has the size of each group's product.
fn least_work(entries: [Int], room: Int, work_of: fn(Int, Int) -> Int) -> Int? {
  everything = entries.size - 1
  var least: List<Int?> =
    List.filled_by(entries.size, group => if group.count_ones() == 1 { 0 } else { none })
  var made = List<Int>()
  for group in 1..=everything {
    if least[group] is none and group < everything and entries[group] > room { continue }
    for left in made {
      if (left & group) != left { continue }
      if least[left] is some(a) and least[group - left] is some(b) {
        work = a + b + work_of(left, group - left)
        least[group] = min(work, least[group] else work)
      }
    }

    if least[group] is not none { made.push(group) }
  }

  least[everything]
}

fn planned_cost(arrays: [NamedArray<Int>], over: [Text]) -> (Int, Int) {
  cost_of(arrays, over, plan(arrays, over).steps.map(step => (step.left, step.right)))
}

test "the order is the best one for six to ten arrays too" (seed: u64) {
  var rng = random.new(seed)
  (arrays, over) = random_product(edit rng, 6 + rng.below(5))
  expect planned_cost(arrays, over) == least_cost(arrays, over)
}

// Even one greedy step misses the best order of some of these.
test "the order is the best one for exactly ten arrays" {
  var rng = random.new(u64(each(0..20)))
  (arrays, over) = random_product(edit rng, 10)
  expect planned_cost(arrays, over) == least_cost(arrays, over)
}

test "a product follows its plan" {
  // From left to right, all 50 axes would be multiplied out before any could be summed.
  blocks = List.filled_by(5, block => ones(List.filled_by(10, n => numbered("bit {block}.{n}", 2))))
  names = blocks.flat_map(array => array.axes.map(axis => axis.name))
  expect sum_product(blocks + blocks, over: names).values() == [1 << 50]
}

test "a long chain of matrices in any order is multiplied from its vector" (seed: u64) {
  var rng = random.new(seed)
  axes = List.filled_by(31, n => numbered("state {n}", 4 + rng.below(6)))
  var arrays = List.filled_by(30, n => ones([axes[n], axes[n + 1]])) + [ones([axes[0]])]
  rng.shuffle(edit arrays)
  expect plan(arrays, over: axes[..30].map(axis => axis.name)).largest_intermediate() <= 9
}

test "many arrays that share no axes are multiplied from the smallest up" {
  arrays = [ones([numbered("long", 100)])].list() + List.filled(30, NamedArray.scalar(2))
  expect plan(arrays, over: []).largest_intermediate() == 1
  expect sum_product(arrays, over: []).values() == List.filled(100, 1 << 30)
}

test "an axis that every array has doesn't make a long chain too large" {
  scenario = numbered("scenario", 3)
  states = List.filled_by(101, week => numbered("state {week}", 10))
  var weights = states.map(state => ones([scenario, state]))
  var rng = random.new(1)
  rng.shuffle(edit weights)
  arrays = weights + List.filled_by(100, week => ones([scenario, states[week], states[week + 1]]))
  expect plan(arrays, over: states[1..100].map(axis => axis.name)).largest_intermediate() == 300
}

// Matrices that link some axes into a tree or a ring, maybe with vectors on those axes, and some
// more axes that every array has. Up to two of the linked axes are kept. The matrices can always be
// folded into one another, so some order builds nothing that's larger than one of them.
fn foldable_product(edit rng: Rng) -> (List<NamedArray<Int>>, List<Text>) {
  (count, size) = (12 + rng.below(30), 2 + rng.below(3))
  linked = List.filled_by(count, n => numbered("linked {n}", size))
  common = List.filled_by(rng.below(3), n => numbered("common {n}", 1 + rng.below(3)))
  (is_ring, has_vectors) = (rng.below(2) == 0, rng.below(2) == 0)
  var layouts = List<List<Axis>>()
  for at, axis in linked {
    if is_ring {
      layouts.push([axis, linked[(at + 1) % count]])
    } else if at > 0 {
      layouts.push([axis, linked[max(at - 1 - rng.below(3), 0)]])
    }

    vectors = if rng.below(10) == 0 { 12 } else { rng.below(3) }
    if has_vectors { layouts.grow_by(vectors, [axis]) }
  }

  rng.shuffle(edit layouts)
  kept = List.filled_by(rng.below(3), _ => rng.below(count)).map(at => linked[at].name)
  summed = linked.filter(axis => not kept.has(axis.name)) + common.filter(_ => rng.below(2) == 0)
  (layouts.map(axes => ones(common + axes)), summed.map(axis => axis.name))
}

test "a tree or a ring of any number of arrays needs nothing larger than one of them" (seed: u64) {
  var rng = random.new(seed)
  (arrays, over) = foldable_product(edit rng)
  expect plan(arrays, over).largest_intermediate() <= largest_size(arrays)
}

fn largest_size(arrays: [NamedArray<Int>]) -> Size {
  arrays.map(array => array.values().size).max() else panic("there are arrays")
}

// The arrays, and enough others to make more than ten. Each of those is a scalar, or has the axes
// of one of the arrays, in any order. They come after the arrays, or are mixed in with them.
fn with_more_factors(edit rng: Rng, arrays: [NamedArray<Int>]) -> List<NamedArray<Int>> {
  var all = arrays + List.filled(rng.below(2) * rng.below(12), NamedArray.scalar(1))
  while all.size <= max(arrays.size, 10) {
    for array in arrays {
      if rng.below(10) == 0 { continue }
      all.push(array.reorder_axes(shuffled(edit rng, array.axes.map(axis => axis.name))))
    }
  }

  if rng.below(2) == 0 { rng.shuffle(edit all) }
  all
}

// Up to ten arrays. Half the time they're matrices that mostly link one axis to the next, where a
// poor order is easier to fall into.
fn few_arrays(edit rng: Rng) -> (List<NamedArray<Int>>, List<Text>) {
  count = 2 + rng.below(9)
  if rng.below(2) == 0 { return random_product(edit rng, count) }

  axes = List.filled_by(count + rng.below(2), n => numbered("axis {n}", 4 + rng.below(3)))
  arrays = List.filled_by(count, at => {
    step = if rng.below(4) == 0 { 1 + rng.below(axes.size - 1) } else { 1 }
    ones([axes[at], axes[(at + step) % axes.size]])
  })

  names = axes.map(axis => axis.name).filter(name => arrays.any(array => array.has_axis(name)))
  (arrays, names.filter(_ => rng.below(6) > 0))
}

test "more factors leave up to ten arrays the room of their best order" (seed: u64) {
  var rng = random.new(seed)
  (arrays, over) = few_arrays(edit rng)
  expect plan(with_more_factors(edit rng, arrays), over).largest_intermediate()
    <= max(least_cost(arrays, over).0, largest_size(arrays))
}

test "scalars that take a product past ten arrays add next to no work" (seed: u64) {
  var rng = random.new(seed)
  (distinct, over) = few_arrays(edit rng)
  var arrays = distinct + distinct.filter(_ => rng.below(3) == 0)
  arrays.truncate(10)
  (_, least) = least_cost(arrays, over)
  while arrays.size <= 10 {
    arrays.insert(rng.below(arrays.size + 1), NamedArray.scalar(1))
  }

  // This allows one more multiplication for each value.
  expect planned_cost(arrays, over).1 <= least + arrays.sum(array => array.values().size)
}

test "more factors leave a tree or a ring the room of one array" (seed: u64) {
  var rng = random.new(seed)
  (arrays, over) = foldable_product(edit rng)
  expect plan(with_more_factors(edit rng, arrays), over).largest_intermediate()
    <= largest_size(arrays)
}

test "thousands of arrays on one axis are multiplied in good time" {
  arrays = List.filled(10_000, ones([numbered("x", 3)]))
  expect sum_product(arrays, over: ["x"]).values() == [3]
}
