// Checks what only large arrays in an optimized build can show.
import named_axes { Axis, NamedArray, sum_product }

fn numbered(name: Str, size: Size) -> Axis { Axis(name, List.filled_by(size, n => "{n}")) }

fn filled<T: Copy + Owned>(axes: [Axis], value: T) -> NamedArray<T> {
  var count = 1
  for axis in axes { count *= axis.size() }
  NamedArray(axes, List.filled(count, value))
}

// These have 52 million entries.
fn sales_axes() -> List<Axis> {
  [numbered("store", 500), numbered("product", 2000), numbered("week", 52)]
}

const sales_names: List<Text> = ["store", "product", "week"]

data Failure { message: Text }

fn require_that(holds: Bool, otherwise: Str) {
  if not holds { fail Failure { message: otherwise } }
}

fn expect_near(title: Str, total: NamedArray<F32>, expected: F64, tolerance: F64) {
  found = F64(total.at([]))
  require_that((found - expected).abs() <= tolerance, "{title} is {found}, not {expected}")
}

fn check_long_sums() {
  sales = NamedArray(sales_axes(), List.filled_by(52_000_000, n => F32(n % 7)))
  prices = filled([sales.axis("product")], F32(2.5))
  expect_near("the number sold", sales.sum_over(sales_names), 155_999_994.0, 1560.0)
  expect_near("the revenue", sales.multiply(prices).sum_over(sales_names), 389_999_985.0, 3900.0)
  expect_near("the product", sum_product([sales, prices], sales_names), 389_999_985.0, 3900.0)
}

fn main() { check_long_sums() }
