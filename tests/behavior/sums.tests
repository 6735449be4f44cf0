import named_axes { Amount, NamedArray }
import random
import sim
import tasks
import ./generators { awkward_float, random_array, random_names, scrambled, shuffled, small_int }
import ./model { model_of, sum_of }
import ./samples { Usd, numbered, sales, vector }

test "a sum removes the named axes and keeps the others" {
  expect sales().sum_over(["product"]) == vector("region", ["north", "south"], [6, 15])
  expect sales().sum_over(["region"]) == vector("product", ["tea", "coffee", "cocoa"], [5, 7, 9])
  expect sales().sum_over(["region", "product"]) == NamedArray.scalar(21)
  expect sales().sum_over([]) == sales()
}

test "a sum can't name an unknown axis, or one twice" {
  expect sales().sum_over(["year"]) fails :unknown_axis("year")
  expect sales().sum_over(["region", "region"]) fails :duplicate_axis("region")
}

test "a sum over an empty axis is zero" {
  empty = NamedArray<Int>.new([numbered("x", 2), numbered("y", 0)], [])
  expect empty.sum_over(["y"]).values() == [0, 0]
  expect empty.sum_over(["x"]).values().is_empty()
}

test "sums agree with the model" (seed: u64) {
  var rng = random.new(seed)
  array = random_array(edit rng, true, small_int)
  over = random_names(edit rng, [array])
  expect model_of(array.sum_over(over)) == sum_of(model_of(array), over)
}

test "reordering doesn't change a sum of floats, even in its last bit" (seed: u64) {
  var rng = random.new(seed)
  array = random_array(edit rng, false, awkward_float)
  over = random_names(edit rng, [array])
  again = scrambled(edit rng, array).sum_over(shuffled(edit rng, over))
  expect model_of(again.map(x => x.bits())) == model_of(array.sum_over(over).map(x => x.bits()))
}

test "an integer sum is refused exactly when its answer doesn't fit" (values: List<i8>) {
  array = NamedArray([numbered("x", values.size)], values)
  if i8.of(values.sum(value => Int(value))) is some(answer) {
    expect array.sum_over(["x"]).values() == [answer]
  } else {
    expect array.sum_over(["x"]) fails :overflow
  }
}

test "a sum may overflow on the way to an answer that fits" {
  most = Int.max_value()
  expect vector("x", ["a", "b", "c"], [most, 5, -7]).sum_over(["x"]).values() == [most - 2]

  billions: List<i32> = [2_000_000_000, 2_000_000_000, -2_000_000_000]
  expect vector("x", ["a", "b", "c"], billions).sum_over(["x"]).values() == [2_000_000_000]

  money = vector("x", ["a", "b", "c"], [Usd.units(most), Usd.units(5), Usd.units(-7)])
  expect money.sum_over(["x"]).values() == [Usd.units(most - 2)]
}

// Whether a sum can reach the end of a type's range, and is refused one step past it.
fn stops_at<T: Amount + Equal>(end: T, step: T) -> Bool {
  reached = vector("x", ["a", "b"], [end, T.zero()]).sum_over(["x"])
  _ = vector("x", ["a", "b"], [end, step]).sum_over(["x"]) catch :overflow {
    return reached.values() == [end]
  }

  false
}

test "a sum of Decimals that doesn't fit is refused, and not clamped" {
  (highest, lowest) = (Usd.units(Int.max_value()), Usd.units(Int.min_value()))
  expect stops_at(highest, Usd.units(1)) and stops_at(lowest, Usd.units(-1))
  expect NamedArray.scalar(highest).add(NamedArray.scalar(Usd.units(1))) fails :overflow
  expect NamedArray.scalar(lowest).subtract(NamedArray.scalar(Usd.units(1))) fails :overflow
}

test "a sum of any integer type is refused one step past either end of its range" {
  expect stops_at(i8.max_value(), 1) and stops_at(i8.min_value(), -1)
  expect stops_at(i16.max_value(), 1) and stops_at(i16.min_value(), -1)
  expect stops_at(i32.max_value(), 1) and stops_at(i32.min_value(), -1)
  expect stops_at(Int.max_value(), 1) and stops_at(Int.min_value(), -1)
  expect stops_at(u8.max_value(), 1) and stops_at(u16.max_value(), 1)
  expect stops_at(u32.max_value(), 1) and stops_at(u64.max_value(), 1)

  lowest: i128 = -170_141_183_460_469_231_731_687_303_715_884_105_728
  expect stops_at(-(lowest + 1), 1) and stops_at(lowest, -1)
}

// Whether an array of these values can be made and summed, or refused, in that much memory.
fn sums_within<T: Amount>(memory: Int, over: [Text], value: T) -> Bool {
  tasks.isolated(limits: tasks.Limits { memory }, () => {
    axes = [numbered("x", 200), numbered("y", 200), numbered("z", 2)]
    _ = NamedArray(axes, List.filled(80_000, value)).sum_over(over) catch :overflow { return }
  }) catch tasks.StopReport(_) {
    return false
  }

  true
}

fn overflows_in_twice_the_memory<T: Amount>(over: [Text], most: T) -> Bool {
  var enough = 80_000
  while not sums_within(enough, over, T.zero()) { enough += enough / 4 }
  sums_within(2 * enough, over, most)
}

test "a sum that overflows needs at most twice the memory of one that fits" {
  sim.allow_panics(1000)  // The search for enough memory is stopped at each limit that's too low.
  over = each<List<Text>>(["z"], ["x"], ["x", "y", "z"])
  expect overflows_in_twice_the_memory(over, i8.max_value())
  expect overflows_in_twice_the_memory(over, i16.min_value())
  expect overflows_in_twice_the_memory(over, i32.max_value())
  expect overflows_in_twice_the_memory(over, Int.min_value())
  expect overflows_in_twice_the_memory(over, u8.max_value())
  expect overflows_in_twice_the_memory(over, u16.max_value())
  expect overflows_in_twice_the_memory(over, u32.max_value())
  expect overflows_in_twice_the_memory(over, u64.max_value())
  expect overflows_in_twice_the_memory(over, Usd.units(Int.max_value()))
}
