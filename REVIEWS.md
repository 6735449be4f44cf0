# Reviews

## 2027-01-07, at e838c9f
I found no wrong value and no panic, and two kinds of product that are far too slow. Times are from
`stet build`, on one core.

What I tried, from callers that aren't committed:
- Largest, smallest, sums and printing at the ends of the number types, with ties, NaNs, empty axes, and
  blank, wide or multi-line labels. Roll-ups whose catch-all is also a group.
- 20,000 random F32 products of up to 14 arrays, under `:drop` and `:fill`, with their axes and labels
  shuffled. No bit changed.
- 9200 plans for 11 to 60 arrays with no loops. None needed more room than an operand, the result or
  the best order does. Grids are below.
- The time of overflows, roll-ups, rows, picks, extremes and products of up to 50,000 arrays.
- In a copy, a bug planted in each of a Decimal's seven `Amount` members. The prover caught them all.

### Bugs
Both break rule 7 of NOTES.md, by which the time for many small arrays "grows with their number, and
not with its square". The answers are right.

1. **Many small arrays with different labels take quadratic time under `:fill(0)`.**
   ```stet
   arrays = List.filled_by(n, i => NamedArray([Axis("product", ["tea", "own {i}"])], [1, 5]))
   sum_product(arrays, over: ["product"], :fill(0))  // 1
   ```
   It should take about as long as under `:drop`, which is 0.12 s for n = 50,000, since README.md says
   that such labels are "left out as under `:drop`". It took 0.8 s for 5000, 3.5 s for 10,000 and
   **61 s** for 50,000. Likewise, one array of 50,000 products times 2000 arrays that each have just two
   of those products took 4 s, and 5 ms under `:drop`.

2. **Many small arrays take quadratic time if each has a kept axis of its own with one label.**
   ```stet
   arrays = List.filled_by(n, i => {
     NamedArray([Axis("product", ["tea", "rum"]), Axis("version {i}", ["v1"])], [1, 1])
   })
   sum_product(arrays, over: ["product"])  // One entry, which is 2.
   ```
   No array on the way has more than two entries, and summing over the versions too takes 0.19 s for
   n = 50,000. It took 1.3 s for 5000, 4.7 s for 10,000 and **58 s** for 50,000. Few users will have so
   many axes.

### For the owner to decide
README.md or NOTES.md names each of these gaps, but they could hurt a user.
- **One NaN can cost gigabytes.** 20,000 receipts for 10 products, times 20,000 F64 prices under
  `:fill(0.0)`, take 0.02 s and 13 MB. If the price of one unsold product is NaN, they take 2.5 s and
  3 GB, and every receipt's total is NaN. The plan is the same for both, so it gives no warning.
- **A grid can get an order that no machine can run.** Take a 6 by 20 grid of axes with 10 labels, with
  a matrix for each pair of neighbors, and sum over every axis. With the 214 matrices listed row by
  row, the largest intermediate has a million entries, and the product takes under 2 s. With all the
  horizontal ones first, the plan's has 100 billion, or 800 GB of F64s. I didn't run that one.
- **Any other fill is quadratic too.** 10,000 arrays that each have one product of their own, multiplied
  under `:fill(1)` with no sum, took 9 s, and 5000 took 2 s. Rule 7 makes no exception for it.
- **Saving one entry can take 35 times as long.** README.md's three matrices took 6 s and 632 MB in the
  chosen order, and 0.2 s and 423 MB in the other. So the "smaller" order used more memory as well.
- **Refusing a large overflow is slow.** Three 400 by 400 matrices of 2^45 took 8 s to be refused,
  where three of ones take 0.1 s to multiply.
- **The largest along a short axis isn't "about as long as summing".** With a last axis of two sorted
  labels and 5 million results, it took 5 to 10 times the sum. With labels of 200 bytes, it took 28 to
  75 times (1.3 s), which is past the 20 times that README.md gives.
- **An infinity times a fill of zero isn't always NaN.** Take an infinite weight for north, north's
  sales of 1.0 for tea and rum, and a price of 2.0 for tea alone. Summed over product under
  `:fill(0.0)`, `sum_product` gives Infinity, while `multiply` and `sum_over` give NaN. README.md lets
  the order decide that, but rule 10 reads as if it were always NaN.

## 2027-01-07, at 69a89fc
A second look at the same code, so the bugs above still stand. I found no wrong value and no panic, and
two products of more than ten arrays whose chosen order is far worse than it need be. Times are from
`stet build`, on one core.

What I tried, from a program that added the package with `stet add` and isn't committed:
- 6000 random F64 and F32 products against the same in Ints, with up to 40 shuffled labels on an axis,
  under each policy. 20,000 in a caller's own 8-bit type against i8s, where a sixth overflowed. All agreed.
- Some 23,000 plans, by their room or their multiplications, against a separate search: business
  tables, arrays that overlap on several axes, chains, rings of unequal axes, and arrays with scalars.
- Chains and rings with two arrays on a link, listed in different orders.
- The time of printing 2.6 million entries, of 50,000 picks, of 3 million rows for one entry, of u64
  products near 2^126 (7 times Ints, within rule 9), and of a chain of 20,000 matrices that overflows.

### Bugs
README.md warns of a poor order only "where the arrays are linked in many loops, as in a grid". Neither
of these is like that. Each has two arrays with the same axes, as a price and a quantity do. The
answers are right.

1. **A chain of matrices, with masks on its inner links, builds an array with a third axis.**
   ```stet
   states = List.filled_by(13, t => Axis("month {t}", List.filled_by(n, i => "{i}")))
   moves = List.filled_by(12, t => NamedArray(copy states[t..t + 2], List.filled(n * n, 1.0)))
   masks = moves[1..11]  // Any arrays with these axes.
   sum_product(moves + masks, over: states[1..12].map(axis => axis.name))
   ```
   Nothing larger than n² entries is needed, and README.md says that "arrays that are linked in a tree
   or a ring of equal axes need nothing larger than one of them". The plan's largest has n³. With each
   mask listed right after its matrix, it has n².

   | n | As above | Each mask after its matrix |
   |-|-|-|
   | 500 | 125 million entries, 2.6 s and **1.9 GB** | 250,000 entries, 0.4 s and 51 MB |
   | 2000 | 8 billion entries, or **64 GB**, so I only planned it | 4 million entries, 16 s and 772 MB |

   Chains of 7 to 52 matrices get such a plan too. So does a ring of six matrices followed by their six
   masks, which has a billion entries for n = 1000, where a million do.

2. **One more scalar factor takes a product from half a second to over a minute and a half.** The axes
   are scenario (3 labels), day (5000), customer (5000) and product (3000), and `ones` makes F64s.
   ```stet
   arrays = [
     ones(scenario, day), ones(scenario, product), ones(scenario, customer),
     ones(customer, product), ones(customer, product),
   ].list() + List.filled(k, NamedArray.scalar(1.0))
   sum_product(arrays, over: ["scenario", "product"])  // Each value is 9000.
   ```
   A scalar adds next to no work, so k should hardly matter. With k = 5, it took 0.5 s and 574 MB. With
   k = 6, which makes eleven arrays, it took **98 s** and 1.5 GB. That order does 225 billion
   multiplications in place of 135 million. It isn't the smallest intermediate winning, since its largest
   has 45 million entries in place of 15 million. Of the 60 ways to list the five matrices, 8 are this slow.

### For the owner to decide
README.md or NOTES.md names both of these gaps, and the last review didn't list them.
- **A fill of zero on a kept axis can cost gigabytes.** Take 20,000 receipts for 10 products, 20,000
  prices and a weight for each receipt, all Ints, summed over receipt under `:fill(0)`. That's revenue by
  product. It took 2.2 s and 3 GB, though the plan's largest intermediate has 20,000 entries. Summing the
  receipts in one call and multiplying by the prices in another took 12 ms and 13 MB.
- **Money can't be in a `sum_product`.** SPEC.md's own example is prices times sales, "over any number
  type". With Decimal prices, the way that README.md gives is `combine` and then `sum_over`, which builds
  the whole product, though money times a count needs no rounding. I didn't time this one.
