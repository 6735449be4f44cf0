// Adds up a list of numbers. Every sum of an array's own values, of rows or of a group ends here.
import big { Integer }
import ./numbers { Amount, is_exactly, is_f32 }
import ./problem { Problem }

// The sum of some terms, or none if it doesn't fit. It may overflow on the way.
pub fn total<T: Amount>(terms: [T]) -> T? {
  claim is_exactly(result, terms.sum(term => term.whole()))

  if is_f32<T>() {
    var sum = 0.0
    for term in terms { sum += try term.as_f64() }
    return T.of_f64(sum)
  }

  running_total(terms) catch _ { return total_as<T, T>(terms) }
}

// The same for terms that have no labels to be sorted by. Floats are sorted by their values, so the
// order that they came in can't change the sum.
pub fn unordered_total<T: Amount>(terms: [T]) -> T? {
  claim is_exactly(result, terms.sum(term => term.whole()))

  if T.zero().float_rank() is none { return total(terms) }
  total(terms.sorted_by(term => term.float_rank() else panic("each float has a rank")))
}

// Fails at the first partial sum that doesn't fit. If it returned none, the compiler wouldn't take
// that to be rare, and short rows would take a quarter longer.
fn running_total<T: Amount>(terms: [T]) -> T fails Problem {
  claim if succeeds and T.range().is_exact() { result.whole() == terms.sum(term => term.whole()) }

  var sum = T.zero()
  for term in terms { sum = sum.plus(term) else fail :overflow }
  sum
}

// The sum of some integers, or none if it doesn't fit the type `S`. It takes no room for the terms.
pub fn total_as<T: Amount, S: Amount>(terms: [T]) -> S? {
  claim if T.range().is_exact() { is_exactly(result, terms.sum(term => term.whole())) }

  if i128_total(terms) is some(sum) { return S.of_i128(sum) }

  var sum = Integer.from_int(0)
  for term in terms { sum = sum.add(try term.to_integer()) }
  S.from_integer(sum)
}

fn i128_total<T: Amount>(terms: [T]) -> i128? {
  claim if result is some(sum) { sum == terms.sum(term => term.whole()) }

  // No list has enough terms of 64 bits to overflow this, and a test of each sum would be slow.
  var sum: i128 = 0
  for at, term in terms {
    invariant -at * (1 << 64) <= sum <= at * (1 << 64)

    number = try term.as_i128()
    if Int(number >> 64) is not -1..=0 { return none }
    sum = sum +% number
  }

  sum
}
