// A product takes the order that it's given, or else the one that it planned. Integers can't show
// that, since they give the same result in every order, so these tests use numbers that can.
import named_axes { Amount, Factor, NamedArray, plan, sum_product }
import random { Rng }
import ./generators { random_array, random_names, random_order }
import ./samples { numbered, ones }

// A number that records how it was multiplied, as in "((0 2) 1)". Every term of a sum was
// multiplied in the same way, so a sum keeps just one of them.
data Recipe { text: Text }

Recipe is Amount, Factor {
  fn zero() -> Recipe { Recipe { text: "" } }
  fn plus(self, other: Recipe) -> Recipe? { other }
  fn minus(self, _other: Recipe) -> Recipe? { none }
  fn times(self, other: Recipe) -> Recipe? { Recipe { text: "({@text} {other.text})" } }
}

// Some arrays, each of whose values is that array's number.
fn recorders(edit rng: Rng, count: Size) -> List<NamedArray<Recipe>> {
  List.filled_by(count, at => random_array(edit rng, false, (edit _) => Recipe { text: "{at}" }))
}

fn was_multiplied_in(product: NamedArray<Recipe>, order: [(Int, Int)]) -> Bool {
  var terms = List.filled_by(order.size + 1, at => "{at}")
  for (left, right) in order { terms.push("({terms[left]} {terms[right]})") }
  not product.values().is_empty() and product.values().all(value => value.text == terms.last())
}

test "a product and its plan take the order that they're given" (seed: u64) {
  var rng = random.new(seed)
  arrays = recorders(edit rng, 1 + rng.below(14))
  (over, order) = (random_names(edit rng, arrays), random_order(edit rng, arrays.size))
  expect was_multiplied_in(sum_product(arrays, over, order: order), order)
  expect plan(arrays, over, order: order).steps.map(step => (step.left, step.right)) == order
}

test "a product that's given no order takes the one in its plan" (seed: u64) {
  var rng = random.new(seed)
  arrays = recorders(edit rng, 1 + rng.below(14))
  over = random_names(edit rng, arrays)
  planned = plan(arrays, over).steps.map(step => (step.left, step.right))
  expect was_multiplied_in(sum_product(arrays, over), planned)
}

test "the order decides how floats are rounded" {
  arrays = [1e300, 1e300, 0.0].map(value => NamedArray.scalar(value))
  expect sum_product(arrays, over: [], order: [(0, 1), (3, 2)]).at([]).is_nan()
  expect sum_product(arrays, over: [], order: [(1, 2), (0, 3)]).at([]) == 0.0
}

test "a product follows its plan" {
  // From left to right, all 50 axes would be multiplied out before any could be summed.
  blocks = List.filled_by(5, block => ones(List.filled_by(10, n => numbered("bit {block}.{n}", 2))))
  names = blocks.flat_map(array => array.axes.map(axis => axis.name))
  expect sum_product(blocks + blocks, over: names).values() == [1 << 50]
}
