// Times the package on large arrays, and checks an entry of each answer.
import named_axes { Axis, NamedArray, sum_product }
import ./checking { require_that }
import ./samples { filled, numbered }

fn time<T: Copy + Owned + Equal, E>(title: Str, expected: T, work: fn() -> NamedArray<T> fails E) {
  start = Clock.monotonic()
  answer = work()
  elapsed = Clock.monotonic() - start
  require_that(answer.values().all(value => value == expected), "wrong answer: {title}")
  Console.print("{"{elapsed.ms()}".pad_start(6)} ms  {title}")
}

fn main() {
  (x, y, z) = (numbered("x", 1000), numbered("y", 1000), numbered("z", 1000))
  layer = numbered("layer", 10)
  (cube, turned) = (filled([layer, x, y], 3), filled([y, layer, x], 2))
  time("add 10 million Ints, in the same order", 6, () => cube.add(cube))
  time("add them with the axes in another order", 5, () => cube.add(turned))
  time("multiply them by a vector", 6, () => cube.multiply(filled([x], 2)))
  time("sum them over two axes", 30_000, () => cube.sum_over(["layer", "y"]))
  time("sum their products with a vector", 6000, () => sum_product([cube, filled([y], 2)], ["y"]))

  floats = [filled([x, y], 0.5), filled([y, z], 4.0)]
  time("multiply 1000 by 1000 matrices of F64", 2000.0, () => sum_product(floats, ["y"]))
  ints = [filled([x, y], 1), filled([y, z], 2)]
  time("the same of Int", 2000, () => sum_product(ints, ["y"]))
  narrow = [filled([x, y], i32(1)), filled([y, z], i32(2))]
  time("the same of i32", i32(2000), () => sum_product(narrow, ["y"]))
  time(
    "the same of Int, times a vector",
    2_000_000,
    () => sum_product(ints.list() + [filled([z], 1)], ["y", "z"]),
  )
  huge = filled([x, y], Int.max_value())
  time(
    "a million products that overflow on the way",
    0,
    () => sum_product([huge, huge, filled([x], 0)], ["x", "y"]),
  )

  long = filled([numbered("id", 1_000_000)], 1)
  backward = long.reorder_labels("id", long.axes[0].labels().reversed())
  time("match a million labels in the same order", 2, () => long.add(long))
  time("match them in the opposite order", 2, () => long.add(backward))
  time("sum over them", 1_000_000, () => long.sum_over(["id"]))

  states = List.filled_by(5001, n => numbered("state {n}", 4))
  chain = List.filled_by(5000, n => filled(states[n..n + 2], 0.25))
  time(
    "a chain of 5000 small matrices",
    0.25,
    () => sum_product(chain, states[1..5000].map(axis => axis.name)),
  )
  time("a chain of 10", 0.25, () => sum_product(chain[..10], states[1..10].map(axis => axis.name)))
  time("1000 vectors on one axis", 1000, () => sum_product(List.filled(1000, filled([x], 1)), [
    "x",
  ]))
}
