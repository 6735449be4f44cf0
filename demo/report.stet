// Goes from rows of sales to a report by region and quarter.
import named_axes { NamedArray, Row }

type Usd = Decimal(2)

fn main() {
  rows: List<Row<Usd>> = [
    Row(["leeds", "jan", "tea"], 2.50),
    Row(["bath", "feb", "rum"], 9.00),
    Row(["leeds", "jan", "tea"], 1.25),
    Row(["york", "apr", "tea"], 4.00),
    Row(["leeds", "feb", "rum"], 3.00),
  ]

  // Rows with the same labels are added up, and an entry with no row is 0.00.
  sales = NamedArray.sum_rows(rows, :names(["store", "month", "product"]), fill: 0.00)

  // Bath has no region, and nothing was sold in March. Each would be refused without its choice.
  regions: List<(Text, Text)> = [("leeds", "north"), ("york", "north")]
  quarters: List<(Text, Text)> = [("jan", "Q1"), ("feb", "Q1"), ("mar", "Q1"), ("apr", "Q2")]
  report = sales
    .roll_up("store", into: "region", regions, unpaired: :catch_all("other"))
    .roll_up("month", into: "quarter", quarters, unmatched: :drop)

  Console.print("{report.sum_over(["product"])}\n")
  for row in report.pick("product", "tea").pick_labels("region", ["north"]).rows() {
    Console.print("{row.labels.join(",")},{row.value}")
  }
}
