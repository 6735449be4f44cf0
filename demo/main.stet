// A planner works out revenue from prices, sales and growth that came from different places, and so
// list their axes and labels in different orders.
import named_axes { Axis, NamedArray, plan, sum_product }

fn main() {
  region = Axis("region", ["north", "south"])
  sales = NamedArray([region, Axis("product", ["tea", "coffee", "cocoa"])], [10, 20, 5, 40, 0, 15])
  prices = NamedArray([Axis("product", ["cocoa", "tea", "coffee"])], [4, 2, 3])

  revenue = sales.multiply(prices)
  Console.print("Revenue\n{revenue}\n")
  Console.print("Revenue by region\n{revenue.sum_over(["product"])}\n")

  // Only some products were returned, so the planner has to say what that means for the others.
  returns = NamedArray([Axis("product", ["tea"]), region], [1, 4])
  _ = sales.subtract(returns) catch e {
    Console.print("Refused: {e}\n")
    sales
  }

  net_sales = sales.subtract(returns, :fill(0))
  Console.print("Sales less returns\n{net_sales}\n")

  growth = NamedArray([Axis("year", ["2027", "2028", "2029"]), region], [1, 1, 2, 1, 3, 2])
  factors = [growth, net_sales, prices]
  Console.print("Forecast\n{sum_product(factors, over: ["region", "product"])}\n")

  names = ["growth", "net sales", "prices", "that"]
  for step in plan(factors, over: ["region", "product"]).steps {
    Console.print(
      "Multiplied {names[step.left]} by {names[step.right]}: {step.size} entries, by {step.axes.join(" and ")}"
    )
  }
}
