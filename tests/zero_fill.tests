// Under a fill of zero, a label that some array lacks on a summed axis adds nothing to a total.
import named_axes { Axis, Factor, NamedArray, sum_product }
import tasks
import ./samples { numbered }

fn receipt_totals<T: Factor>(one: T, three: T) -> List<T> {
  tasks.isolated(limits: tasks.Limits { memory: 50_000_000 }, () => {
    axes = [numbered("receipt", 20_000), numbered("product", 10)]
    receipts = NamedArray(axes, List.filled(200_000, one))
    prices = NamedArray([numbered("product", 20_000)], List.filled(20_000, three))
    copy sum_product([receipts, prices], over: ["product"], :fill(T.zero())).values()
  })
}

test "receipts for a few products aren't filled out for the whole catalog" {
  expect receipt_totals(1, 3) == List.filled(20_000, 30)
  expect receipt_totals(1.0, 3.0) == List.filled(20_000, 30.0)
}

// The revenue of the north and of the south, where only the north has sales, and only of tea.
fn revenue(northern_rum: F64, fill: F64) -> List<F64> {
  sales = NamedArray([Axis("region", ["north"]), Axis("product", ["tea"])], [2.0])
  axes = [Axis("region", ["north", "south"]), Axis("product", ["tea", "rum"])]
  prices = NamedArray(axes, [3.0, northern_rum, 4.0, 6.0])
  copy sum_product([sales, prices], over: ["product"], :fill(fill)).values()
}

test "a kept axis is still filled, and any other fill counts on a summed one" {
  expect revenue(5.0, fill: 0.0) == [6.0, 0.0]
  expect revenue(5.0, fill: 1.0) == [11.0, 10.0]
}

test "an infinity or a NaN that meets a fill of zero gives NaN" {
  totals = revenue(each(F64.infinity(), -F64.infinity(), F64.nan()), fill: 0.0)
  expect totals[0].is_nan() and totals[1] == 0.0
}
