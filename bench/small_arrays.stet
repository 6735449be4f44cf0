// Times products of many small arrays in an optimized build. test/small_arrays.sh runs this.
import named_axes { Axis, NamedArray, Unmatched, sum_product }
import tasks

// Returns whether a product is as expected, and within its limit on processor time.
fn is_in_time(
  title: Str,
  arrays: [NamedArray<Int>],
  over: [Text],
  unmatched: Unmatched<Int>,
  expected: NamedArray<Int>,
  limit: Duration,
) -> Bool {
  limits = tasks.Limits { cpu: :total(limit) }
  product = tasks.isolated(
    limits: limits,
    () => sum_product(arrays, over, unmatched),
  ) catch tasks.StopReport(_) {
    Log.line("{title} took over {limit}")
    return false
  }

  if product != expected { Log.line("{title} is wrong") }
  product == expected
}

fn by_product(labels: [Text], values: [Int]) -> NamedArray<Int> {
  NamedArray([Axis("product", labels)], values)
}

fn own_labels_are_in_time() -> Bool {
  own = List.filled_by(50_000, at => "own {at}")
  arrays = own.map(label => by_product(["tea", label], [1, 5]))
  kept = by_product(["tea"] + own, [1] + List.filled(50_000, 0))
  [
    is_in_time("a sum of own labels", arrays, ["product"], :fill(0), NamedArray.scalar(1), 2s),
    is_in_time("a product of own labels", arrays, [], :fill(0), kept, 2s),
  ].all(is_so => is_so)
}

fn catalog_is_in_time() -> Bool {
  catalog = by_product(List.filled_by(50_000, at => "{at}"), List.filled(50_000, 3))
  arrays = [catalog] + List.filled_by(2000, _ => by_product(["7", "49999"], [1, 1]))
  is_in_time("a catalog's product", arrays, ["product"], :fill(0), NamedArray.scalar(6), 1s)
}

fn main() -> u8 {
  outcomes = [own_labels_are_in_time(), catalog_is_in_time()]
  if outcomes.has(false) { 1 } else { 0 }
}
