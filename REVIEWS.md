# Reviews

## 2027-01-07, at e838c9f
I found no wrong value and no panic, and two kinds of product that are far too slow. Times are from
`stet build`, on one core.

What I tried, from callers that aren't committed:
- Largest, smallest, sums and printing at the ends of the number types, with ties, NaNs, empty axes, and
  blank, wide or multi-line labels. Roll-ups whose catch-all is also a group.
- 20,000 random F32 products of up to 14 arrays, under `:drop` and `:fill`, with their axes and labels
  shuffled. No bit changed.
- 9200 plans for 11 to 60 arrays with no loops. None needed more room than an operand, the result or
  the best order does. Grids are below.
- The time of overflows, roll-ups, rows, picks, extremes and products of up to 50,000 arrays.
- In a copy, a bug planted in each of a Decimal's seven `Amount` members. The prover caught them all.

### Bugs
Both break rule 7 of NOTES.md, by which the time for many small arrays "grows with their number, and
not with its square". The answers are right.

1. **Many small arrays with different labels take quadratic time under `:fill(0)`.**
   ```stet
   arrays = List.filled_by(n, i => NamedArray([Axis("product", ["tea", "own {i}"])], [1, 5]))
   sum_product(arrays, over: ["product"], :fill(0))  // 1
   ```
   It should take about as long as under `:drop`, which is 0.12 s for n = 50,000, since README.md says
   that such labels are "left out as under `:drop`". It took 0.8 s for 5000, 3.5 s for 10,000 and
   **61 s** for 50,000. Likewise, one array of 50,000 products times 2000 arrays that each have just two
   of those products took 4 s, and 5 ms under `:drop`.

2. **Many small arrays take quadratic time if each has a kept axis of its own with one label.**
   ```stet
   arrays = List.filled_by(n, i => {
     NamedArray([Axis("product", ["tea", "rum"]), Axis("version {i}", ["v1"])], [1, 1])
   })
   sum_product(arrays, over: ["product"])  // One entry, which is 2.
   ```
   No array on the way has more than two entries, and summing over the versions too takes 0.19 s for
   n = 50,000. It took 1.3 s for 5000, 4.7 s for 10,000 and **58 s** for 50,000. Few users will have so
   many axes.

### For the owner to decide
README.md or NOTES.md names each of these gaps, but they could hurt a user.
- **One NaN can cost gigabytes.** 20,000 receipts for 10 products, times 20,000 F64 prices under
  `:fill(0.0)`, take 0.02 s and 13 MB. If the price of one unsold product is NaN, they take 2.5 s and
  3 GB, and every receipt's total is NaN. The plan is the same for both, so it gives no warning.
- **A grid can get an order that no machine can run.** Take a 6 by 20 grid of axes with 10 labels, with
  a matrix for each pair of neighbors, and sum over every axis. With the 214 matrices listed row by
  row, the largest intermediate has a million entries, and the product takes under 2 s. With all the
  horizontal ones first, the plan's has 100 billion, or 800 GB of F64s. I didn't run that one.
- **Any other fill is quadratic too.** 10,000 arrays that each have one product of their own, multiplied
  under `:fill(1)` with no sum, took 9 s, and 5000 took 2 s. Rule 7 makes no exception for it.
- **Saving one entry can take 35 times as long.** README.md's three matrices took 6 s and 632 MB in the
  chosen order, and 0.2 s and 423 MB in the other. So the "smaller" order used more memory as well.
- **Refusing a large overflow is slow.** Three 400 by 400 matrices of 2^45 took 8 s to be refused,
  where three of ones take 0.1 s to multiply.
- **The largest along a short axis isn't "about as long as summing".** With a last axis of two sorted
  labels and 5 million results, it took 5 to 10 times the sum. With labels of 200 bytes, it took 28 to
  75 times (1.3 s), which is past the 20 times that README.md gives.
- **An infinity times a fill of zero isn't always NaN.** Take an infinite weight for north, north's
  sales of 1.0 for tea and rum, and a price of 2.0 for tea alone. Summed over product under
  `:fill(0.0)`, `sum_product` gives Infinity, while `multiply` and `sum_over` give NaN. README.md lets
  the order decide that, but rule 10 reads as if it were always NaN.
