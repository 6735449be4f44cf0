// The order that's chosen past ten arrays. Those with the same axes count as one, scalars don't
// count, and if more than ten are still left, small products are taken first.
import named_axes { Axis, NamedArray, plan, sum_product }
import random { Rng }
import ./generators { permutations, random_product, shuffled }
import ./order_model { least_cost, planned_cost }
import ./samples { numbered, ones }

// Matrices that link each month to the next, and back to the first if it's a ring. They share their
// values, which keeps large ones cheap.
fn links(matrix: NamedArray<Int>, count: Size, months: Size) -> List<NamedArray<Int>> {
  List.filled_by(count, at => {
    matrix.rename_axis("from", "month {at}").rename_axis("to", "month {(at + 1) % months}")
  })
}

fn square(size: Size, values: [Int]) -> NamedArray<Int> {
  NamedArray([numbered("from", size), numbered("to", size)], values)
}

fn month_names(first: Int, count: Size) -> List<Text> {
  List.filled_by(count, at => "month {first + at}")
}

test "a chain with masks on its inner links needs nothing larger than one matrix" {
  size = each(500, 2000)
  matrix = square(size, List.filled(size * size, 1))
  (chain, over) = (links(matrix, 12, 13), month_names(1, 11))
  masks = copy chain[1..11]
  swapped = links(matrix.reorder_axes(["to", "from"]), 12, 13)[1..11].list()
  var mixed = chain + masks, rng = random.new(1)
  rng.shuffle(edit mixed)
  for arrays in [chain + masks, masks + chain, mixed, chain + swapped] {
    expect plan(arrays, over).largest_intermediate() <= size * size
  }
}

test "a chain with masks has the right values" {
  arrays = links(square(2, [1, 2, 3, 4]), 12, 13) + links(square(2, [1, 0, 0, 1]), 12, 13)[1..11]
  expect sum_product(arrays, over: month_names(1, 11)) == NamedArray(
    [numbered("month 0", 2), numbered("month 12", 2)],
    [6_291_457, 8_388_610, 12_582_915, 16_777_222],
  )
}

test "a ring with masks needs nothing larger than one matrix" {
  large = links(square(1000, List.filled(1_000_000, 1)), 6, 6)
  expect plan(large + large, over: month_names(0, 6)).largest_intermediate() <= 1_000_000

  small = links(square(3, List.filled(9, 1)), 6, 6)
  expect sum_product(small + small, over: month_names(0, 6)).values() == [729]
}

test "scalars don't change the room that five matrices need, however those are listed" {
  (scenario, day) = (numbered("scenario", 3), numbered("day", 5000))
  (customer, product) = (numbered("customer", 5000), numbered("product", 3000))
  matrices = [
    (scenario, day),
    (scenario, product),
    (scenario, customer),
    (customer, product),
    (customer, product),
  ].map(((a, b)) => NamedArray([a, b], List.filled(a.size() * b.size(), u8(1))))

  scalars = List.filled(each(6, 20), NamedArray.scalar(u8(1)))
  for listed in permutations(matrices) {
    expect plan(listed + scalars, over: ["scenario", "product"]).largest_intermediate()
      <= 15_000_000
  }
}

// The arrays, and enough others to make more than ten. Each of those is a scalar, or has the axes
// of one of the arrays, in any order. They come after the arrays, or are mixed in with them.
fn with_more_factors(edit rng: Rng, arrays: [NamedArray<Int>]) -> List<NamedArray<Int>> {
  var all = arrays + List.filled(rng.below(2) * rng.below(12), NamedArray.scalar(1))
  while all.size <= max(arrays.size, 10) {
    for array in arrays {
      if rng.below(10) == 0 { continue }
      all.push(array.reorder_axes(shuffled(edit rng, array.axes.map(axis => axis.name))))
    }
  }

  if rng.below(2) == 0 { rng.shuffle(edit all) }
  all
}

// Up to ten arrays. Half the time they're matrices that mostly link one axis to the next, where a
// poor order is easier to fall into.
fn few_arrays(edit rng: Rng) -> (List<NamedArray<Int>>, List<Text>) {
  count = 2 + rng.below(9)
  if rng.below(2) == 0 { return random_product(edit rng, count) }

  axes = List.filled_by(count + rng.below(2), n => numbered("axis {n}", 4 + rng.below(3)))
  arrays = List.filled_by(count, at => {
    step = if rng.below(4) == 0 { 1 + rng.below(axes.size - 1) } else { 1 }
    ones([axes[at], axes[(at + step) % axes.size]])
  })

  names = axes.map(axis => axis.name).filter(name => arrays.any(array => array.has_axis(name)))
  (arrays, names.filter(_ => rng.below(6) > 0))
}

test "more factors leave up to ten arrays the room of their best order" (seed: u64) {
  var rng = random.new(seed)
  (arrays, over) = few_arrays(edit rng)
  expect plan(with_more_factors(edit rng, arrays), over).largest_intermediate()
    <= max(least_cost(arrays, over).0, largest_size(arrays))
}

test "scalars that take a product past ten arrays add next to no work" (seed: u64) {
  var rng = random.new(seed)
  (distinct, over) = few_arrays(edit rng)
  var arrays = distinct + distinct.filter(_ => rng.below(3) == 0)
  arrays.truncate(10)
  (_, least) = least_cost(arrays, over)
  while arrays.size <= 10 {
    arrays.insert(rng.below(arrays.size + 1), NamedArray.scalar(1))
  }

  // This allows one more multiplication for each value.
  expect planned_cost(arrays, over).1 <= least + arrays.sum(array => array.values().size)
}

test "more factors leave a tree or a ring the room of one array" (seed: u64) {
  var rng = random.new(seed)
  (arrays, over) = foldable_product(edit rng)
  expect plan(with_more_factors(edit rng, arrays), over).largest_intermediate()
    <= largest_size(arrays)
}

// Multiplying store by product would need less room than the two by product and day already have,
// and far more work.
test "the room that an earlier product needed is used to save work" {
  (store, product, day) = (numbered("store", 30), numbered("product", 30), numbered("day", 901))
  arrays = [ones([store]), ones([product]), ones([product, day]), ones([product, day])].list()
    + List.filled(7, NamedArray.scalar(1))

  planned = plan(arrays, over: ["product"])
  expect planned.largest_intermediate() == 27_030
  expect planned.steps.count(step => step.axes == ["day"]) == 1
  expect not planned.steps.any(step => step.axes.has("store") and step.axes.has("product"))
}

test "a long chain of matrices in any order is multiplied from its vector" (seed: u64) {
  var rng = random.new(seed)
  axes = List.filled_by(31, n => numbered("state {n}", 4 + rng.below(6)))
  var arrays = List.filled_by(30, n => ones([axes[n], axes[n + 1]])) + [ones([axes[0]])]
  rng.shuffle(edit arrays)
  expect plan(arrays, over: axes[..30].map(axis => axis.name)).largest_intermediate() <= 9
}

test "many arrays that share no axes are multiplied from the smallest up" {
  arrays = [ones([numbered("long", 100)])].list() + List.filled(30, NamedArray.scalar(2))
  expect plan(arrays, over: []).largest_intermediate() == 1
  expect sum_product(arrays, over: []).values() == List.filled(100, 1 << 30)
}

test "an axis that every array has doesn't make a long chain too large" {
  scenario = numbered("scenario", 3)
  states = List.filled_by(101, week => numbered("state {week}", 10))
  var weights = states.map(state => ones([scenario, state]))
  var rng = random.new(1)
  rng.shuffle(edit weights)
  arrays = weights + List.filled_by(100, week => ones([scenario, states[week], states[week + 1]]))
  expect plan(arrays, over: states[1..100].map(axis => axis.name)).largest_intermediate() == 300
}

// Matrices that link some axes into a tree or a ring, maybe with vectors on those axes, and some
// more axes that every array has. Up to two of the linked axes are kept. The matrices can always be
// folded into one another, so some order builds nothing that's larger than one of them.
fn foldable_product(edit rng: Rng) -> (List<NamedArray<Int>>, List<Text>) {
  (count, size) = (12 + rng.below(30), 2 + rng.below(3))
  linked = List.filled_by(count, n => numbered("linked {n}", size))
  common = List.filled_by(rng.below(3), n => numbered("common {n}", 1 + rng.below(3)))
  (is_ring, has_vectors) = (rng.below(2) == 0, rng.below(2) == 0)
  var layouts = List<List<Axis>>()
  for at, axis in linked {
    if is_ring {
      layouts.push([axis, linked[(at + 1) % count]])
    } else if at > 0 {
      layouts.push([axis, linked[max(at - 1 - rng.below(3), 0)]])
    }

    vectors = if rng.below(10) == 0 { 12 } else { rng.below(3) }
    if has_vectors { layouts.grow_by(vectors, [axis]) }
  }

  rng.shuffle(edit layouts)
  kept = List.filled_by(rng.below(3), _ => rng.below(count)).map(at => linked[at].name)
  summed = linked.filter(axis => not kept.has(axis.name)) + common.filter(_ => rng.below(2) == 0)
  (layouts.map(axes => ones(common + axes)), summed.map(axis => axis.name))
}

test "a tree or a ring of any number of arrays needs nothing larger than one of them" (seed: u64) {
  var rng = random.new(seed)
  (arrays, over) = foldable_product(edit rng)
  expect plan(arrays, over).largest_intermediate() <= largest_size(arrays)
}

fn largest_size(arrays: [NamedArray<Int>]) -> Size {
  arrays.map(array => array.values().size).max() else panic("there are arrays")
}

test "thousands of arrays on one axis are multiplied in good time" {
  arrays = List.filled(10_000, ones([numbered("x", 3)]))
  expect sum_product(arrays, over: ["x"]).values() == [3]
}

test "an axis with one label is in each step for ten arrays, and only in the last for eleven" {
  array = NamedArray([Axis("product", ["tea", "rum"]), Axis("version", ["v1"])], [1, 2])
  (ten, eleven) = (List.filled(10, array), List.filled(11, array))
  (one, both): (List<Text>, List<Text>) = (["product"], ["product", "version"])
  expect sum_product(ten, over: []) == NamedArray(array.axes, [1, 1024])
  expect plan(ten, over: []).steps.map(step => step.axes) == List.filled(9, both)
  expect sum_product(eleven, over: []) == NamedArray(array.axes, [1, 2048])
  expect plan(eleven, over: []).steps.map(step => step.axes) == List.filled(9, one) + [both]
}
