// An F32 total is within one part in 100,000 of the sum of its terms' absolute values.
import named_axes { NamedArray, sum_product }
import ./samples { numbered }

test "a million tenths come to 100,000 as F32s" {
  axes = [numbered("x", 1000), numbered("y", 1000)]
  tenths = NamedArray(axes, List.filled(1_000_000, F32(0.1)))
  ones = tenths.map(_ => F32(1))
  expect (tenths.sum_over(["x", "y"]).at([]) - 100_000.0).abs() <= 1.0
  expect (sum_product([tenths, ones], over: ["x", "y"]).at([]) - 100_000.0).abs() <= 1.0
}
