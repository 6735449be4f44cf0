import named_axes { NamedArray }
import random
import ./model {
  awkward_float, model_of, random_array, random_names, scrambled, shuffled, small_int, sum_of,
}
import ./samples { numbered, sales, vector }

type Usd = Decimal(2)

test "a sum removes the named axes and keeps the others" {
  expect sales().sum_over(["product"]) == vector("region", ["north", "south"], [6, 15])
  expect sales().sum_over(["region"]) == vector("product", ["tea", "coffee", "cocoa"], [5, 7, 9])
  expect sales().sum_over(["region", "product"]) == NamedArray.scalar(21)
  expect sales().sum_over([]) == sales()
}

test "a sum can't name an unknown axis, or one twice" {
  expect sales().sum_over(["year"]) fails :unknown_axis("year")
  expect sales().sum_over(["region", "region"]) fails :duplicate_axis("region")
}

test "a sum over an empty axis is zero" {
  empty = NamedArray<Int>.new([numbered("x", 2), numbered("y", 0)], [])
  expect empty.sum_over(["y"]).values() == [0, 0]
  expect empty.sum_over(["x"]).values().is_empty()
}

test "sums agree with the model" (seed: u64) {
  var rng = random.new(seed)
  array = random_array(edit rng, true, small_int)
  over = random_names(edit rng, [array])
  expect model_of(array.sum_over(over)) == sum_of(model_of(array), over)
}

test "reordering doesn't change a sum of floats, even in its last bit" (seed: u64) {
  var rng = random.new(seed)
  array = random_array(edit rng, false, awkward_float)
  over = random_names(edit rng, [array])
  again = scrambled(edit rng, array).sum_over(shuffled(edit rng, over))
  expect model_of(again.map(x => x.bits())) == model_of(array.sum_over(over).map(x => x.bits()))
}

test "an integer sum is refused exactly when its answer doesn't fit" (values: List<i8>) {
  array = NamedArray([numbered("x", values.size)], values)
  if i8.of(values.sum(value => Int(value))) is some(answer) {
    expect array.sum_over(["x"]).values() == [answer]
  } else {
    expect array.sum_over(["x"]) fails :overflow
  }
}

test "a sum may overflow on the way to an answer that fits" {
  most = Int.max_value()
  expect vector("x", ["a", "b", "c"], [most, 5, -7]).sum_over(["x"]).values() == [most - 2]

  money = vector("x", ["a", "b", "c"], [Usd.units(most), Usd.units(5), Usd.units(-7)])
  expect money.sum_over(["x"]).values() == [Usd.units(most - 2)]
}
