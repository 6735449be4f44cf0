// Finds the product that sold best in each region, and the one that sold worst.
import named_axes { Axis, NamedArray }

fn main() {
  axes = [Axis("region", ["north", "south"]), Axis("product", ["tea", "coffee", "rum"])]
  sales = NamedArray(axes, [10, 20, 5, 40, 0, 15])

  (most, best_sellers) = sales.largest_along("product")
  Console.print("{most}\n\n{best_sellers}\n")

  (least, worst_sellers) = sales.pick("region", "south").smallest_along("product")
  Console.print("The south's worst was {worst_sellers}, with {least}.")
}
