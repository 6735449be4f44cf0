// Past ten arrays, those with the same axes count as one, and scalars don't count.
import named_axes { Axis, NamedArray, plan, sum_product }
import random
import ./generators { permutations }
import ./samples { numbered }

// Matrices that link each month to the next, and back to the first if it's a ring. They share their
// values, which keeps large ones cheap.
fn links(matrix: NamedArray<Int>, count: Size, months: Size) -> List<NamedArray<Int>> {
  List.filled_by(count, at => {
    matrix.rename_axis("from", "month {at}").rename_axis("to", "month {(at + 1) % months}")
  })
}

fn square(size: Size, values: [Int]) -> NamedArray<Int> {
  NamedArray([numbered("from", size), numbered("to", size)], values)
}

fn month_names(first: Int, count: Size) -> List<Text> {
  List.filled_by(count, at => "month {first + at}")
}

test "a chain with masks on its inner links needs nothing larger than one matrix" {
  size = each(500, 2000)
  matrix = square(size, List.filled(size * size, 1))
  (chain, over) = (links(matrix, 12, 13), month_names(1, 11))
  masks = copy chain[1..11]
  swapped = links(matrix.reorder_axes(["to", "from"]), 12, 13)[1..11].list()
  var mixed = chain + masks, rng = random.new(1)
  rng.shuffle(edit mixed)
  for arrays in [chain + masks, masks + chain, mixed, chain + swapped] {
    expect plan(arrays, over).largest_intermediate() <= size * size
  }
}

test "a chain with masks has the right values" {
  arrays = links(square(2, [1, 2, 3, 4]), 12, 13) + links(square(2, [1, 0, 0, 1]), 12, 13)[1..11]
  expect sum_product(arrays, over: month_names(1, 11)) == NamedArray(
    [numbered("month 0", 2), numbered("month 12", 2)],
    [6_291_457, 8_388_610, 12_582_915, 16_777_222],
  )
}

test "a ring with masks needs nothing larger than one matrix" {
  large = links(square(1000, List.filled(1_000_000, 1)), 6, 6)
  expect plan(large + large, over: month_names(0, 6)).largest_intermediate() <= 1_000_000

  small = links(square(3, List.filled(9, 1)), 6, 6)
  expect sum_product(small + small, over: month_names(0, 6)).values() == [729]
}

test "scalars don't change the room that five matrices need, however those are listed" {
  (scenario, day) = (numbered("scenario", 3), numbered("day", 5000))
  (customer, product) = (numbered("customer", 5000), numbered("product", 3000))
  matrices = [
    (scenario, day),
    (scenario, product),
    (scenario, customer),
    (customer, product),
    (customer, product),
  ].map(((a, b)) => NamedArray([a, b], List.filled(a.size() * b.size(), u8(1))))

  scalars = List.filled(each(6, 20), NamedArray.scalar(u8(1)))
  for listed in permutations(matrices) {
    expect plan(listed + scalars, over: ["scenario", "product"]).largest_intermediate()
      <= 15_000_000
  }
}

// Multiplying store by product would need less room than the two by product and day already have,
// and far more work.
test "the room that an earlier product needed is used to save work" {
  (store, product, day) = (numbered("store", 30), numbered("product", 30), numbered("day", 901))
  daily = NamedArray([product, day], List.filled(30 * 901, 1))
  arrays = [store, product].map(axis => NamedArray([axis], List.filled(30, 1)))
    + [daily, daily]
    + List.filled(7, NamedArray.scalar(1))

  planned = plan(arrays, over: ["product"])
  expect planned.largest_intermediate() == 27_030
  expect planned.steps.count(step => step.axes == ["day"]) == 1
  expect not planned.steps.any(step => step.axes.has("store") and step.axes.has("product"))
}

test "an axis with one label is in each step for ten arrays, and only in the last for eleven" {
  array = NamedArray([Axis("product", ["tea", "rum"]), Axis("version", ["v1"])], [1, 2])
  (ten, eleven) = (List.filled(10, array), List.filled(11, array))
  (one, both): (List<Text>, List<Text>) = (["product"], ["product", "version"])
  expect sum_product(ten, over: []) == NamedArray(array.axes, [1, 1024])
  expect plan(ten, over: []).steps.map(step => step.axes) == List.filled(9, both)
  expect sum_product(eleven, over: []) == NamedArray(array.axes, [1, 2048])
  expect plan(eleven, over: []).steps.map(step => step.axes) == List.filled(9, one) + [both]
}
