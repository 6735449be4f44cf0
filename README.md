# named_axes

Numeric arrays for Stet whose arithmetic lines up axes by name and entries by label, so you needn't
remember which axis comes first. Add it to a program with `stet add PATH local/named_axes`.

```stet
import local/named_axes { Axis, NamedArray, sum_product }

fn main() {
  region = Axis("region", ["north", "south"])

  // The last axis changes fastest, so north sold 10 teas and 20 coffees.
  sales = NamedArray([region, Axis("product", ["tea", "coffee"])], [10, 20, 40, 0])
  prices = NamedArray([Axis("product", ["coffee", "tea"])], [3, 2])

  revenue = sales.multiply(prices)
  Console.print("{revenue.at([("product", "coffee"), ("region", "north")])}")  // 60

  // There's no coffee here, so this would be refused without the `:fill`.
  returns = NamedArray([Axis("product", ["tea"]), region], [1, 4])
  net_sales = sales.subtract(returns, :fill(0))

  Console.print("{sum_product([net_sales, prices], over: ["product"])}")  // north 78, south 72
}
```

demo/main.stet is a longer example. `stet build demo/main.stet -o tmp/demo` builds it.

## From rows to a report
This is demo/report.stet.

```stet
import local/named_axes { NamedArray, Row }

type Usd = Decimal(2)

fn main() {
  rows: List<Row<Usd>> = [
    Row(["leeds", "jan", "tea"], 2.50),
    Row(["bath", "feb", "rum"], 9.00),
    Row(["leeds", "jan", "tea"], 1.25),
    Row(["york", "apr", "tea"], 4.00),
    Row(["leeds", "feb", "rum"], 3.00),
  ]

  // Rows with the same labels are added up, and an entry with no row is 0.00.
  sales = NamedArray.sum_rows(rows, :names(["store", "month", "product"]), fill: 0.00)

  // Bath has no region, and nothing was sold in March. Each would be refused without its choice.
  regions: List<(Text, Text)> = [("leeds", "north"), ("york", "north")]
  quarters: List<(Text, Text)> = [("jan", "Q1"), ("feb", "Q1"), ("mar", "Q1"), ("apr", "Q2")]
  report = sales
    .roll_up("store", into: "region", regions, unpaired: :catch_all("other"))
    .roll_up("month", into: "quarter", quarters, unmatched: :drop)

  Console.print("{report.sum_over(["product"])}\n")
  for row in report.pick("product", "tea").pick_labels("region", ["north"]).rows() {
    Console.print("{row.labels.join(",")},{row.value}")
  }
}
```

```text
        quarter
region       Q1    Q2
north      6.75  4.00
other      9.00  0.00

north,Q1,3.75
north,Q2,4.00
```

Nothing is dropped, filled or merged unless you choose that, and each choice is separate.

| Call | This is refused | Unless you choose |
|-|-|-|
| `from_rows` | Rows with the same labels | `sum_rows`, which takes the same arguments and adds them up |
| `from_rows`, `sum_rows` | An entry with no row | `fill: value`, which is never added to an entry that has rows |
| | A row with a label that its axis lacks | `unknown: :drop` |
| `pick_labels` | A listed label that the axis lacks | `:drop` or `:fill(value)` |
| `roll_up` | A label with no pair | `unpaired: :drop` or `unpaired: :catch_all(group)` |
| | A pair whose label the axis lacks | `unmatched: :drop`, or `unmatched: :fill(value)` for each of that label's entries |

A row with the wrong number of labels, a label that's listed twice and a label with two different
groups are always refused. A repeated pair counts once.

Rows are for `:names(names)`, whose labels come in order of first appearance, or for `:whole(axes)`,
which keep their labels and order. A roll-up's axis takes the old one's place, and may keep its name.
Its groups come in order of first appearance in the pairs that aren't dropped. A catch-all that isn't
among those comes last, if some label needs it.

Time and memory go by the rows, pairs and entries. On one core, building an array from 2.6 million rows
took about 0.8 s. Making it from its values and rolling its 50,000 products up into 2000 families took
0.1 s and 53 MB.

## The best seller, and the worst
This is demo/best_seller.stet.

```stet
import local/named_axes { Axis, NamedArray }

fn main() {
  axes = [Axis("region", ["north", "south"]), Axis("product", ["tea", "coffee", "rum"])]
  sales = NamedArray(axes, [10, 20, 5, 40, 0, 15])

  (most, best_sellers) = sales.largest_along("product")
  Console.print("{most}\n\n{best_sellers}\n")

  (least, worst_sellers) = sales.pick("region", "south").smallest_along("product")
  Console.print("The south's worst was {worst_sellers}, with {least}.")
}
```

```text
region
 north  south
    20     40

region
 north  south
coffee    tea

The south's worst was coffee, with 0.
```

Each call gives an array of values, and an array of the labels that they're under. Both have the other
axes, in their order. Naming an axis with no labels is refused as `:empty_axis(name)`.

- A tie goes to the label that's first in text order, wherever it is on the axis, so reordering never
  changes an answer. "10" comes before "9", and "Tea" before "rum". 0.0 and -0.0 tie.
- A NaN isn't skipped. If there's one along the axis, it's both the largest and the smallest, and you
  get its label.

On one core, finding the best of 50,000 products in each of 52 weeks took about 0.03 s, as summing over
them does. A sum is much faster over a last axis whose labels are sorted, and these calls then take 2
to 4 times as long as it does. Each entry may also cost a copy of its label. A short one takes 10 to
30 ns, so if such an axis has only one or two labels, it can be 5 to 20 times. Long labels take longer,
and with 200 bytes each it was up to 75 times.

## Calls
| Call | What it does |
|-|-|
| `NamedArray(axes, values)`, `NamedArray.scalar(value)` | Make an array. It never changes, and copies share its values. |
| `NamedArray.from_rows(rows, axes)`, `NamedArray.sum_rows(rows, axes)` | Make one from rows, each with a label for every axis and a value. |
| `at(labels)`, `values()`, `rows()`, `axes`, `axis(name)`, `has_axis(name)` | Read it. `"{array}"` prints it as a table. |
| `add`, `subtract`, `multiply`, `divide` | Work entry by entry, and spread each array along the axes that it lacks. |
| `combine(other, operation)`, `map(change)` | Apply your own function, which may mix types or fail. |
| `reorder_axes(names)`, `reorder_labels(name, labels)`, `rename_axis(name, new_name)` | Rearrange it. |
| `pick(name, label)` | Gives the array under one label, without that axis. |
| `pick_labels(name, labels)` | Keeps just those labels of an axis, in your order. |
| `sum_over(names)` | Adds up the values along some axes. |
| `roll_up(name, into: new_name, pairs)` | Adds up an axis's labels by group. Each pair is a label and its group. |
| `largest_along(name)`, `smallest_along(name)` | Give the largest or smallest values along an axis, and their labels, as two arrays. |
| `sum_product(arrays, over: names)` | Multiplies several arrays and sums over some axes, without building the whole product. |
| `plan(arrays, over: names)` | Lists the multiplications that `sum_product` would do, and their sizes. |

A call that can't be done fails with a `Problem`, such as `:unmatched_label(axis, label)`.

## Unmatched labels
A label is unmatched if one array has it and another lacks it on the axis of the same name. Each call
on several arrays takes a policy, as its `unmatched` argument.

| Policy | What happens |
|-|-|
| `:refuse` | The call fails. This is the default. |
| `:drop` | The result has only the labels that all of those arrays have. |
| `:fill(value)` | The result has every label, and the value stands in for each entry that an array lacks. `combine` takes a pair, with a value for each side. |

In a product with a fill of zero, only the result is filled out. A label that some array lacks is left
out of the work as under `:drop`, which copies each array that has it. If its axis is kept, the result
has the label in its usual place, with zeros under it, which for floats are never -0.0. Putting those in
takes a copy of the result. All that goes for integers, and for floats if every value is finite. An
infinity or a NaN that meets the fill gives NaN, and the order of multiplication may decide whether it
meets it.

Under any other fill, or if any value isn't finite, each array may be filled out in memory along the
axes that it shares, and time and memory go by those sizes. A small array can then become large, though
the plan doesn't show it. 20,000 receipts for 10 products, times 20,000 prices, take 3 GB under
`:fill(1)`.

## Numbers
Every built-in integer and float type works, and so does `big.Integer`. For a type with a range, such as
`Size`, `map` the array to a plain one first. An integer sum or product is the true answer, or fails
with `:overflow` if that doesn't fit. An integer quotient is rounded toward zero.

A step that overflows on the way is done again in i128s. For a Decimal or a type of up to 64 bits, the
call then takes at most ten times as long as the same on Ints that fit, and `sum_over` needs no more
memory. If a partial product outgrows an i128 too, the whole product is done again on unlimited
integers, which can take over 100 times as long, and 90 bytes for each value.

Sums of F32s are kept in F64s, so a long one doesn't drift. Each F32 value of `sum_over`, `sum_rows`,
`roll_up` or a `sum_product` of up to ten arrays is off by at most one part in 100,000 of the sum of its
terms' absolute values. That takes finite values, and partial results that stay in the range of normal
F32s. F64s are added one at a time. An infinity or a NaN spreads to each total that it's a term of, and
to no other. The order of rows and pairs never changes a float, though a number type of your own adds
repeated rows in the order given.

A Decimal can be added, subtracted and summed. The product of two would have to be rounded, so for
money times a count, write `prices.combine(sales, (price, count) => price * count)`. For a number type
of your own, give it the traits `Amount`, `Factor`, `Divisible` or `Comparable`, which numbers.stet
describes.

## The order of multiplication
`sum_product` multiplies two arrays at a time. For up to ten arrays, it finds the order whose largest
intermediate product is smallest, and among those, the one with the fewest multiplications.

Past ten arrays, those with the same axes, in any order, count as one, and scalars don't count.
- If that leaves ten or fewer, the largest intermediate is at most what the best order for those needs,
  or the size of the largest array if that's more.
- If it leaves more, small products are taken greedily until ten are left. Arrays that are linked in a
  tree or a ring of equal axes, of which up to two are kept, then need nothing larger than one of them,
  even with further axes that they all have. For any others, such as a grid, the order may miss the best
  one by far.

The time for many small arrays goes by their number, whatever labels and kept axes they have, unless
they may be filled out. On one core, 50,000 took under a second. That doesn't cover the `plan` of a
product that has an axis with no labels. Past ten arrays, an axis that's left with a single label is set
aside until the end, so a plan only lists it in its last step.

The smallest intermediate wins even when it's slower. For matrices of 300 by 1, 1 by 300 and 300 by
90,001, saving one entry takes 8 s in place of 0.2 s. To choose your own order, pass `order:`. Integers
give the same result in every order. Floats may round differently, or become infinite or NaN in only
some.

Arrays are dense and held in memory. bench/main.stet times large ones: on one core, adding two arrays
of 10 million Ints took about 0.1 s, and multiplying 1000 by 1000 matrices of F64 about 0.3 s.

## What's proved
An *exact* type is a built-in integer type, `big.Integer` or a Decimal. A rule that names no type holds
for any number type. The proofs have these limits:
- They cover each call that returns or is refused. They don't rule out a panic, running out of memory,
  or a call that's slow or never ends.
- For floats and your own types, nothing is proved of the value of a sum or any other arithmetic, or
  that it isn't refused as an overflow.
- Decimals are proved as `Decimal(2)`. Those with other places run the same code.
- `combine` and `map` are proved with the functions that this package passes them, such as the one
  behind `add`. With others, they're only tested.

**Arrays**
- No axis has a label twice, no array has an axis twice, and an array has one value for each entry.
- Reordering an array's axes or labels gives the order that you asked for, with the same value under
  every set of labels, and `at` returns that value. `rename_axis` changes only the name, and `map`
  only the values.
- Making an axis or an array, `at`, reordering and renaming are refused only for invalid input.

**Arithmetic**
- In `add`, `subtract`, `multiply`, `divide` and `combine`, each value of the result comes from the two
  that are under its labels, or from the fill where an array has none. So the order of the operands'
  axes and labels has no say in it.
- They're refused only for an unmatched label under `:refuse`, a result of more than 2^48 entries, or
  an entry whose operation fails.
- For an exact type, each value is the true answer, with a quotient rounded toward zero. Nothing is
  wrapped or clamped. An operation fails only if its answer doesn't fit, or for a division by zero.

**Labels**
- The arithmetic, `sum_product` and `plan` give no result for an unmatched label, unless you chose to
  drop or fill it.
- The result of the arithmetic, `sum_over` or `sum_product` has just its operands' axes that aren't
  summed, with the labels that the policy calls for.

**Sums and products**
- For an exact type, each value of `sum_over` and `sum_product` is the true total under its labels, for
  any number of arrays of any size, and any order of their axes and labels.
- For an exact type, valid input is refused in only two ways. It's `:overflow` only if one of those
  totals doesn't fit. It's `:too_large` only if the result, or the whole product before any sum, would
  have more than 2^48 entries. That `sum_product` often gives an answer even then is only tested.
- So for an exact type, every order of multiplication gives exactly the same result. If one order has
  an answer, another can only be refused as `:too_large`.
- Under a fill of zero, an exact type's product leaves out of its work each label that some array lacks,
  kept or summed, and that changes no total. That it saves memory is only tested.
- `plan` and `sum_product` agree on which input is invalid. If you give an order, the plan lists that
  order. If you don't, the chosen one is checked on every call, as the last section says.

**Rows, picking and rolling up**
- An array from rows has the whole axes that you gave, or else just the labels that the rows have. An
  entry with no row has the fill, and one with a single row has that row's value. `from_rows` gives no
  result if an entry has more, and for an exact type `sum_rows` gives their true total. No row is left
  out, unless it has an unknown label and you chose to drop it.
- Rows are refused only for a repeated axis, a malformed row, more than 2^48 entries, a choice that you
  didn't make, or an overflow. For an exact type, that's only if a true total doesn't fit.
- `rows` gives each value with its labels, in order. Given those rows and the array's axes, `from_rows`
  builds the same array. That round trip is proved for Ints.
- `pick` and `pick_labels` give the axes and labels that you asked for, with the values that were under
  them, or else the fill. They're refused only for invalid input, or for more than 2^48 entries.
- A roll-up's groups have just the labels that your pairs and choices call for. No label is in two
  groups, or twice in one. Every label of the axis is in a group, unless you chose `unpaired: :drop`.
- For an exact type, each value of a roll-up is the true total of its group's labels, with their fills.
  With valid input, it's refused only if one of those doesn't fit, or for more than 2^48 entries.

**The largest and smallest**
- Both arrays have just the other axes, in their order. Each value is exactly the one that's under the
  label that comes with it.
- For every built-in number type, floats included, no value along the axis is larger than the largest,
  or smaller than the smallest. If one is a NaN, the answer is a NaN.
- For those types, a tie goes to the label that's first in text order, and reordering axes or labels
  changes neither a value nor its label.
- They're refused exactly when the axis is unknown or has no labels.

## What's only tested
- That the chosen order is the best one. It's compared with every order of up to five arrays, and with
  a separate search for up to ten. The limits past ten are tested on generated products, trees and
  rings, with scalars and arrays of the same axes mixed in.
- Time and memory. test/many_arrays.stet multiplies 50,000 small arrays within limits on both.
  test/large_arrays.sh times overflows against Ints that fit, and a test compares the memory of sums.
  Products of each type with a fill of zero are run within a limit on memory. The same script builds
  from millions of rows, and rolls up 50,000 products or 200,000 fills, within limits on both. It also
  times the largest and smallest against a sum. test/small_arrays.sh times products of 20,000 to 50,000
  arrays with different labels and kept axes.
- That floats under a fill of zero give the totals that they would if the zeros were written out.
- That `sum_product` really multiplies in the order that you gave, or else in its plan's. A number type
  that records its multiplications shows that. The axes and sizes in a plan are only tested too.
- The arithmetic, sums and products of floats: their values, that they're never refused for their size,
  and that reordering axes, labels, rows or pairs doesn't change even their last bit. Matrices of
  several bands are compared with a plain loop.
- The bound on an F32 total. Generated products and roll-ups are compared with the same in F64s, and
  test/large_arrays.sh sums 52 million terms.
- Which `Problem` invalid input gets, the order of the axes and labels that come from several arrays,
  from rows or from pairs, and printing.

Generated arrays are also compared with a plain model, which doesn't share the claims' definitions.

## What's checked on every call
These could only fail by a bug in the package, and would then panic.
- The order that's chosen for a product or a plan uses each array and each partial product exactly once.
- When values are laid out for other axes, no axis is lost or repeated.
