// This file is only here for its proofs, and the package's users can't import it. Generic code is
// proved for the types that it's given, so this gives it some.
import big { Integer }
import ./named_axes { NamedArray }
import ./numbers { Amount }

pub type Money = Decimal(2)

spec fn is_exact<T: Amount>() -> Bool { T.range().is_exact() }

// The claims on values ask nothing of a type that isn't exact, so none of these may opt out.
claim is_exact<i8>(), is_exact<i16>(), is_exact<i32>(), is_exact<Int>(), is_exact<i128>()
claim is_exact<u8>(), is_exact<u16>(), is_exact<u32>(), is_exact<u64>()
claim is_exact<Integer>(), is_exact<Money>()

pub fn total_of_difference(
  a: NamedArray<Money>,
  b: NamedArray<Money>,
  over: [Text],
) -> NamedArray<Money> {
  a.subtract(b).sum_over(over)
}

pub fn product_of_ints(arrays: [NamedArray<Int>], over: [Text]) -> NamedArray<Int> {
  named_axes.sum_product(arrays, over)
}
