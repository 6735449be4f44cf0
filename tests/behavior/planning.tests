// What a plan lists, and the order that's chosen for up to ten arrays.
import named_axes { NamedArray, Step, Unmatched, plan, sum_product }
import random
import ./generators {
  all_orders, random_array, random_names, random_order, random_product, small_int, with_int_fill,
}
import ./order_model { cost_of, least_cost, planned_cost }
import ./samples { bit_axes, numbered, ones }

test "a vector is multiplied first, so that no matrix is built" {
  (a, b, c) = (numbered("a", 20), numbered("b", 30), numbered("c", 40))
  arrays = [ones([a, b]), ones([b, c]), ones([c])]
  expect plan(arrays, over: ["b", "c"]).steps == [
    Step { left: 1, right: 2, axes: ["b"], size: 30 },
    Step { left: 0, right: 3, axes: ["a"], size: 20 },
  ]
  expect plan(arrays, over: ["b", "c"]).largest_intermediate() == 30
  expect plan(arrays, over: ["b", "c"], order: [(0, 1), (3, 2)]).largest_intermediate() == 800
}

test "one array needs no multiplication" {
  planned = plan([ones([numbered("x", 3)])], over: ["x"])
  expect planned.steps.is_empty() and planned.largest_intermediate() == 0
}

test "sizes are those of the matched axes" {
  arrays = [ones([numbered("x", 2)]), ones([numbered("x", 5)])]
  expect plan(arrays, over: [], :drop).steps[0].size == 2
  expect plan(arrays, over: [], :fill(0)).steps[0].size == 5
}

test "a plan refuses an unmatched label unless it's to be dropped or filled" {
  arrays = [ones([numbered("x", 2)]), ones([numbered("x", 3)])]
  expect plan(arrays, over: []) fails :unmatched_label("x", "2")
  expect plan(arrays.reversed(), over: ["x"], :refuse, [(0, 1)]) fails :unmatched_label("x", "2")
}

test "a plan is refused just when its product is, and for the same reason" (
  seed: u64,
  policy: Unmatched<i8>,
) {
  unmatched = with_int_fill(policy)
  var rng = random.new(seed)
  arrays = List.filled_by(rng.below(5), _ => random_array(edit rng, true, small_int))

  // Now and then an axis is unknown or named twice, or the order is for too many arrays.
  var over = random_names(edit rng, arrays)
  if rng.below(6) == 0 { over.push("x") }
  order = if rng.below(2) == 0 { none } else { random_order(edit rng, arrays.size + rng.below(2)) }

  product = sum_product(arrays, over, unmatched, order) catch problem {
    expect plan(arrays, over, unmatched, order) fails same and same == problem
    return
  }

  if plan(arrays, over, unmatched, order).steps.last() is some(last) {
    expect last.axes == product.axes.map(axis => axis.name) and last.size == product.values().size
  }
}

test "a plan can't list a step that's too large, even if an empty axis means it's never taken" {
  arrays = List.filled_by(3, n => NamedArray<Int>.new(bit_axes() + [numbered("empty {n}", 0)], []))
  over = bit_axes().map(axis => axis.name) + List.filled_by(3, n => "empty {n}")
  expect sum_product(arrays, over).values() == [0]
  expect plan(arrays, over) fails :too_large
}

test "no order has smaller intermediates, or as small ones with less work" (seed: u64) {
  var rng = random.new(seed)
  (arrays, over) = random_product(edit rng, 2 + rng.below(4))
  planned = plan(arrays, over)
  cost = cost_of(arrays, over, planned.steps.map(step => (step.left, step.right)))
  expect cost == all_orders(arrays.size).map(order => cost_of(arrays, over, order)).min()
  expect cost == least_cost(arrays, over)
  expect planned.largest_intermediate() == cost.0
}

test "the order is the best one for six to ten arrays too" (seed: u64) {
  var rng = random.new(seed)
  (arrays, over) = random_product(edit rng, 6 + rng.below(5))
  expect planned_cost(arrays, over) == least_cost(arrays, over)
}

// Even one greedy step misses the best order of some of these.
test "the order is the best one for exactly ten arrays" {
  var rng = random.new(u64(each(0..20)))
  (arrays, over) = random_product(edit rng, 10)
  expect planned_cost(arrays, over) == least_cost(arrays, over)
}
