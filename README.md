# named_axes

This package gives Stet programs numeric arrays whose axes have names and whose entries have labels.
Arithmetic lines up axes by name and entries by label, so you can multiply prices by product with sales
by region and product, and needn't remember which axis comes first. Nothing is dropped, filled or merged
unless you choose that.

## Multiply and sum
Make a program and add the package to it, where PATH is this folder.

```sh
stet new shop tool empty
cd shop
stet add PATH local/named_axes
```

Put this in src/main.stet, and run it with `stet run src/main.stet`. The other examples run in the same
way.

```stet
import local/named_axes { Axis, NamedArray, sum_product }

fn main() {
  region = Axis("region", ["north", "south"])

  // The last axis changes fastest, so north sold 10 teas and 20 coffees.
  sales = NamedArray([region, Axis("product", ["tea", "coffee"])], [10, 20, 40, 0])
  prices = NamedArray([Axis("product", ["coffee", "tea"])], [3, 2])
  Console.print("{sales.multiply(prices)}\n")

  // There's no coffee here, so this would be refused without the `:fill`.
  returns = NamedArray([Axis("product", ["tea"]), region], [1, 4])
  net_sales = sales.subtract(returns, :fill(0))
  Console.print("{sum_product([net_sales, prices], over: ["product"])}")
}
```

```text
        product
region      tea  coffee
north        20      60
south        80       0

region
 north  south
    78     72
```

`sum_product` multiplies several arrays and sums over some axes, without building the whole product. It
takes two arrays at a time, in an order that keeps the arrays on the way small. `plan` shows that order,
and you can pass your own as `order:`. Integers give the same result in every order. Floats may round
differently, or become infinite or NaN in only some. demo/main.stet is a longer example.

A label is *unmatched* if one array has it and another lacks it on the axis of the same name. Each call
on several arrays takes a policy for those, as its `unmatched` argument.

| Policy | What happens |
|-|-|
| `:refuse` | The call fails. This is the default. |
| `:drop` | The result has only the labels that all of those arrays have. |
| `:fill(value)` | The result has every label, and the value stands in for each entry that an array lacks. `combine` takes a pair, with a value for each side. |

A call that can't be done fails with a `Problem`, such as `:unmatched_label(axis, label)`.

## Work with money and other numbers
Every built-in integer and float type works, and so does `big.Integer`. For a type with a range, such as
`Size`, `map` the array to a plain one first. An integer result is the true answer, or fails with
`:overflow` if that doesn't fit. A number type of your own needs the traits `Amount`, `Factor`,
`Divisible` or `Comparable`, which numbers.stet describes.

A Decimal can be added, subtracted and summed. It can't be given to `multiply`, `divide` or
`sum_product`, since they would have to round. To multiply money by a count, use `combine` as below. A
plain `price * count` would panic if the answer didn't fit.

```stet
import local/named_axes { Axis, NamedArray, Problem }

type Usd = Decimal(2)

fn costs(prices: NamedArray<Usd>, counts: NamedArray<Int>) -> NamedArray<Usd> fails Problem {
  prices.combine(counts, (price, count) => {
    Usd.units(price.units.checked_mul(count) else fail Problem.overflow)
  })
}

fn main() {
  product = Axis("product", ["tea", "rum"])
  prices = NamedArray<Usd>.new([product], [2.50, 1000.00])
  Console.print("{costs(prices, NamedArray([product], [4, 3]))}\n")

  _ = costs(prices, NamedArray([product], [4, 100_000_000_000_000])) catch problem {
    Console.print("Refused: {problem}")
  }
}
```

```text
product
    tea      rum
  10.00  3000.00

Refused: a value of the result doesn't fit its number type
```

## Go from rows to a report
This example builds an array from rows, and rolls stores up into regions and months into quarters.

```stet
import local/named_axes { NamedArray, Row }

type Usd = Decimal(2)

fn main() {
  rows: List<Row<Usd>> = [
    Row(["leeds", "jan", "tea"], 2.50),
    Row(["bath", "feb", "rum"], 9.00),
    Row(["leeds", "jan", "tea"], 1.25),
    Row(["york", "apr", "tea"], 4.00),
    Row(["leeds", "feb", "rum"], 3.00),
  ]

  // Rows with the same labels are added up, and an entry with no row is 0.00.
  sales = NamedArray.sum_rows(rows, :names(["store", "month", "product"]), fill: 0.00)

  // Bath has no region, and nothing was sold in March. Each would be refused without its choice.
  regions: List<(Text, Text)> = [("leeds", "north"), ("york", "north")]
  quarters: List<(Text, Text)> = [("jan", "Q1"), ("feb", "Q1"), ("mar", "Q1"), ("apr", "Q2")]
  report = sales
    .roll_up("store", into: "region", regions, unpaired: :catch_all("other"))
    .roll_up("month", into: "quarter", quarters, unmatched: :drop)

  Console.print("{report.sum_over(["product"])}\n")
  for row in report.pick("product", "tea").pick_labels("region", ["north"]).rows() {
    Console.print("{row.labels.join(",")},{row.value}")
  }
}
```

```text
        quarter
region       Q1    Q2
north      6.75  4.00
other      9.00  0.00

north,Q1,3.75
north,Q2,4.00
```

Rows are for `:names(names)`, whose labels come in order of first appearance, or for `:whole(axes)`,
which keep their labels and order. A roll-up's axis takes the old one's place, and may keep its name.
Its groups come in order of first appearance in the pairs that aren't dropped, and a repeated pair
counts once. A catch-all that isn't among those groups comes last, if some label needs it.

| Call | This is refused | Unless you choose |
|-|-|-|
| `from_rows` | Rows with the same labels | `sum_rows`, which takes the same arguments and adds them up |
| `from_rows`, `sum_rows` | An entry with no row | `fill: value`, which is never added to an entry that has rows |
| | A row with a label that its axis lacks | `unknown: :drop` |
| `pick_labels` | A listed label that the axis lacks | `:drop` or `:fill(value)` |
| `roll_up` | A label with no pair | `unpaired: :drop` or `unpaired: :catch_all(group)` |
| | A pair whose label the axis lacks | `unmatched: :drop`, or `unmatched: :fill(value)` for each of that label's entries |

## Find the best seller, and the worst
`largest_along` and `smallest_along` each give an array of values, and an array of the labels that
they're under. Both have the other axes, in their order.

```stet
import local/named_axes { Axis, NamedArray }

fn main() {
  axes = [Axis("region", ["north", "south"]), Axis("product", ["tea", "coffee", "rum"])]
  sales = NamedArray(axes, [10, 20, 5, 40, 0, 15])

  (most, best_sellers) = sales.largest_along("product")
  Console.print("{most}\n\n{best_sellers}\n")

  (least, worst_sellers) = sales.pick("region", "south").smallest_along("product")
  Console.print("The south's worst was {worst_sellers}, with {least}.")
}
```

```text
region
 north  south
    20     40

region
 north  south
coffee    tea

The south's worst was coffee, with 0.
```

A tie goes to the label that's first in text order, so "10" comes before "9", and "Tea" before "rum".
0.0 and -0.0 tie. If there's a NaN along the axis, it's both the largest and the smallest.

## All the calls
| Call | What it does |
|-|-|
| `NamedArray(axes, values)`, `NamedArray.scalar(value)` | Make an array. It never changes, and copies share its values. |
| `NamedArray.from_rows(rows, axes)`, `NamedArray.sum_rows(rows, axes)` | Make one from rows. |
| `at(labels)`, `values()`, `rows()`, `axes`, `axis(name)`, `has_axis(name)` | Read it. `"{array}"` prints it as a table. |
| `add`, `subtract`, `multiply`, `divide` | Work entry by entry, and spread each array along the axes that it lacks. |
| `combine(other, operation)`, `map(change)` | Apply your own function, which may mix types or fail. |
| `reorder_axes(names)`, `reorder_labels(name, labels)`, `rename_axis(name, new_name)` | Rearrange it. |
| `pick(name, label)`, `pick_labels(name, labels)` | Take one label and leave its axis out, or keep several in your order. |
| `sum_over(names)`, `roll_up(name, into: new_name, pairs)` | Add up along some axes, or add up an axis's labels by group. |
| `largest_along(name)`, `smallest_along(name)` | Find the largest or smallest values, and their labels. |
| `sum_product(arrays, over: names)`, `plan(arrays, over: names)` | Multiply and sum, or list the multiplications and their sizes. |

NOTES.md has the finer rules.

## Limits and timings
**Size.** Arrays are dense and held in memory. One of more than 2^48 entries is refused as `:too_large`,
but memory runs out well before that, so a poor `order:` can fail where a good one gives the answer.

**The chosen order.** For up to ten arrays, it has the smallest possible largest intermediate, and then
the fewest multiplications. That wins even when it's slower: for matrices of 300 by 1, 1 by 300 and 300
by 90,001, saving one entry takes 8 s in place of 0.2 s. Past ten arrays, those with the same axes count
as one, and scalars don't count.
- If that leaves ten or fewer, no intermediate is larger than their best order needs, or than the
  largest array.
- If it leaves more, small products are taken first. A tree or a ring of equal axes, of which up to two
  are kept, then needs nothing larger than one of its arrays, even with further axes that they all have.
  For any other product, such as a grid, the order may miss the best one by far.

**Many axes.** Past ten arrays, a plan lists an axis with a single label only in its last step. `plan`
may be slow for a product that has an axis with no labels, and `at` for an array with thousands of axes.

**Fills.** Under a fill of zero, a product leaves out each label that some array lacks, which copies the
arrays that have it. Only the result is filled out, which costs a copy of it, and those zeros are never
-0.0. Under any other fill, or if any value is infinite or NaN, each array may be filled out along the
axes that it shares, and the plan doesn't show that. 20,000 receipts for 10 products, times 20,000
prices, take 3 GB under `:fill(1)`.

**Overflow on the way.** The step is done again in i128s. For a Decimal or a type of up to 64 bits, that
takes at most ten times as long as on Ints that fit, and `sum_over` needs no more memory. If a product
outgrows an i128 too, it's done again on unlimited integers, which can take over 100 times as long, and
90 bytes for each value.

**Floats.** F64s are added one at a time. Sums of F32s are kept in F64s, so a total is off by at most one
part in 100,000 of the sum of its terms' absolute values. That goes for products of up to ten arrays
too, and takes finite values and partial results in the range of normal F32s.

**The largest and smallest.** These take about as long as a sum, or 2 to 4 times as long over a last axis
with sorted labels. Each entry also costs a copy of its label. If such an axis has only one or two
labels, that can make it 5 to 20 times, and with labels of 200 bytes it was up to 75 times.

These times are for one core. performance/benchmark.stet prints some more.

| Job | Time |
|-|-|
| Add two arrays of 10 million Ints | 0.1 s |
| Multiply two 1000 by 1000 matrices of F64 | 0.3 s |
| Multiply 50,000 small arrays that needn't be filled out | under 1 s |
| Build an array from 2.6 million rows | 0.8 s |
| Roll 50,000 products in 52 weeks up into 2000 families | 0.1 s |
| Find the best of those products in each week | 0.03 s |

## What's proved
An *exact* type is a built-in integer type, `big.Integer` or a Decimal. A rule that names no type holds
for any number type.

- **Arrays.** No axis has a label twice, no array has an axis twice, and each entry has one value.
  Reordering gives the order that you asked for, with the same value under every set of labels, and `at`
  returns that value. Renaming changes only the name, and `map` only the values. Making, reordering,
  renaming and `at` are refused only for invalid input.
- **Labels.** The arithmetic, `sum_product` and `plan` give no result for an unmatched label, unless you
  chose to drop or fill it. The result of the arithmetic, `sum_over` or `sum_product` has just the axes
  that aren't summed, with the labels that the policy calls for.
- **Arithmetic.** Each value comes from the two that are under its labels, or from the fill. For an exact
  type it's the true answer, with a quotient rounded toward zero. A call is refused only for an unmatched
  label, too many entries or an operation that fails. An exact type's only fails if its answer doesn't
  fit, or for a division by zero.
- **Sums and products.** For an exact type, each value is the true total under its labels, so every
  order of multiplication that has an answer has the same one. With such a type, valid input is refused
  only if a total doesn't fit, or if the result or the whole product would have over 2^48 entries. Its
  fill of zero leaves out of the work each label that some array lacks, and that changes no total.
- **Plans.** `plan` and `sum_product` agree on which input is invalid. If you give an order, the plan
  lists it.
- **Rows.** An array from rows has the axes that you asked for. An entry has its one row's value, or the
  fill if it has no row. If it has more, `from_rows` gives no result, and for an exact type `sum_rows`
  gives their true total. No row is left out unless you chose that. Rows are refused only for invalid
  input, a choice that you didn't make, too many entries or an overflow, which for an exact type means
  that a total doesn't fit. `rows` gives each value with its labels, and for Ints, `from_rows` builds the
  same array from those.
- **Picking.** You get the axes and labels that you asked for, with the values that were under them, or
  else the fill. It's refused only for invalid input or too many entries.
- **Roll-ups.** Each group has just the labels that your pairs and choices call for, and no label is
  counted twice, or left out unless you chose that. For an exact type, each value is its group's true
  total, and valid input is refused only if one doesn't fit, or for too many entries.
- **The largest and smallest.** Each value is exactly the one under the label that comes with it. For
  every built-in number type, floats included, no value along the axis goes beyond it, ties and NaNs go
  as described above, and reordering changes neither value nor label. They're refused exactly when the
  axis is unknown or has no labels.

The proofs cover each call that returns or is refused. They don't rule out a panic, running out of
memory, or a call that's slow or never ends. Decimals are proved as `Decimal(2)`, and those with other
places run the same code. `combine` and `map` are proved with the functions that this package passes
them.

Two rules are checked on every call, and a bug that broke one would panic. A chosen order uses each array
and partial product exactly once, and laying values out for other axes loses or repeats no axis.

## What's only tested
- For floats and your own number types, the values of arithmetic, sums and products are only tested. So
  are a float's last bit under reordering, its totals under a fill of zero, the bound on an F32 total,
  and the rule that floats are never refused as an overflow.
- The tests check that the chosen order is the best one for up to ten arrays, and keeps the limits past
  ten. They also check that `sum_product` follows its order, that a plan's axes and sizes are right, and
  that a product often has an answer even if the whole of it would be too large.
- Time and memory are only tested, mostly by the programs in performance/.
- So are `combine` and `map` with your own functions, which `Problem` invalid input gets, printing, and
  the order of the axes and labels that come from several arrays, from rows or from pairs.

Generated arrays are also compared with a plain model, which doesn't share the claims' definitions. To
run all of the checks, use `stet prove --thorough` and then `stet test --thorough --scripts`.
