// A product under any fill. zero_fill.tests has what only goes for a fill of zero.
import named_axes { Factor, NamedArray, sum_product }
import random
import tasks
import ./samples { numbered, vector }

fn check_fill_below_zero<T: Factor + Equal>(number: fn(Int) -> T) {
  sales = vector("product", ["tea"], [number(2)])
  written_out = vector("product", ["tea", "rum"], [number(2), number(-1)])
  prices = vector("product", ["tea", "rum"], [number(3), number(5)])
  expect sum_product([written_out, prices], over: ["product"]).values() == [number(1)]
  expect sum_product([sales, prices], over: ["product"], :fill(number(-1))).values() == [number(1)]
}

test "a fill below zero counts like any other" {
  check_fill_below_zero(n => F32(n))
  check_fill_below_zero(n => F64(n))
}

test "an array is summed over its own axes before its missing labels are filled in" {
  sales =
    NamedArray([numbered("product", 2), numbered("receipt", 300_000)], List.filled(600_000, 1))
  prices = NamedArray([numbered("product", 300_000)], List.filled(300_000, 2))
  expect sum_product([sales, prices], over: ["product", "receipt"], :fill(0)).at([]) == 1_200_000
}

// No array here, and no partial product, has more than 10,000 entries. Either array would have
// millions if it were filled while it still had its own axes.
test "filling takes no more room than the arrays and their partial products" (seed: u64, fill: i8) {
  var rng = random.new(seed)
  (known, wanted) = (rng.below(4), 3000)
  own = if rng.below(2) == 0 {
    [numbered("u", 3000)].list()
  } else {
    [numbered("u", 50), numbered("v", 60)]
  }

  few = NamedArray([numbered("x", known)].list() + own, List.filled(known * 3000, 1))
  many = NamedArray([numbered("x", wanted)], List.filled(wanted, 2))
  arrays = if rng.below(2) == 0 { [few, many] } else { [many, few] }
  is_kept = rng.below(2) == 0
  over = own.map(axis => axis.name) + if is_kept { [] } else { ["x"] }

  product = tasks.isolated(
    limits: tasks.Limits { memory: 8 << 20 },
    () => sum_product(arrays, over, :fill(Int(fill))),
  )

  totals = List.filled_by(wanted, x => 2 * 3000 * if x < known { 1 } else { Int(fill) })
  expect product.values() == if is_kept { totals } else { [totals.sum()] }
}
