// The inner loops of a product. Every product of two arrays comes down to a batch of matrix
// products.
part proofs/matrices

import ./numbers { Amount, Factor, is_f32, whole_at, wholes_of, i128_product }
import ./proofs/positions { row_and_column }
import ./problem { Problem }

// A right matrix is taken in bands of about this many entries, which stay in the processor's cache
// while every left row passes over them.
const band_entries = 16_384

// F32s are added up in runs of this many terms, and the runs in an F64, since converting each term
// would take over twice as long. An entry is then rounded 13 times as an F32, and a total of ten
// arrays 127 times. It takes 168 such roundings to be off by one part in 100,000.
const run_terms = 12

// The F64s are only kept for this many rows at a time.
const block_rows = 16

// Each left matrix is `rows` by `depth`, and each right one is `depth` by `columns`.
pub data Sizes { batch: Size, rows: Size, depth: Size, columns: Size }

// Multiplies matrices that are stored one after another, each row by row. Every entry adds its
// terms in order of depth, so how a float is rounded doesn't depend on its row or its column.
pub fn multiply<T: Factor>(left: [T], right: [T], sizes: Sizes) -> List<T> fails Problem {
  claim if fails { fails :overflow and T.range() is not :unlimited }
  claim if succeeds { result.size == sizes.batch * sizes.rows * sizes.columns }
  claim if succeeds and T.range().is_exact() {
    are_products(wholes_of(result), wholes_of(left), wholes_of(right), sizes)
  }

  if is_f32<T>() and sizes.depth > run_terms {
    multiply_in_runs(left, right, sizes)
  } else {
    multiply_in_bands(left, right, sizes, (a, b) => a.times(b))
  }
}

// Multiplies matrices of any integer types as i128s, converting each value only as it's read.
pub fn multiply_as_i128<L: Amount, R: Amount>(left: [L], right: [R], sizes: Sizes) -> List<i128>
    fails Problem {
  claim if fails { fails :overflow }
  claim if succeeds { result.size == sizes.batch * sizes.rows * sizes.columns }
  claim if succeeds {
    are_products(wholes_of(result), wholes_of(left), wholes_of(right), sizes)
  }

  multiply_in_bands(left, right, sizes, (a, b) => i128_product(try a.as_i128(), try b.as_i128()))
}

simd fn multiply_in_runs<T: Factor>(left: [T], right: [T], sizes: Sizes) -> List<T> fails Problem {
  claim if fails { fails :overflow }
  claim if succeeds { result.size == sizes.batch * sizes.rows * sizes.columns }

  Sizes { batch, rows, depth, columns } = sizes
  var products = List.filled(batch * rows * columns, T.zero())
  var sums = List.filled(min(rows, block_rows) * columns, 0.0), run = List.filled(columns, T.zero())
  for matrix in 0..batch {
    for first in matrix * rows..(matrix + 1) * rows by block_rows {
      end = min(first + block_rows, (matrix + 1) * rows)
      for start in 0..depth by run_terms {
        for row in first..end {
          for k in start..min(start + run_terms, depth) {
            add_multiple(
              edit run,
              left[row * depth + k],
              right.chunk(matrix * depth + k, columns),
              (a, b) => a.times(b),
            )
          }

          end_run(edit run, edit sums.chunk(row - first, columns))
        }
      }

      end_block(edit sums[..(end - first) * columns], edit products[first * columns..end * columns])
    }
  }

  products
}

// Adds a run to its sums, and clears it for the next.
inline fn end_run<T: Factor>(edit run: [T], edit sums: [F64]) fails Problem {
  require run.size == sums.size

  for at in 0..run.size {
    sums[at] += run[at].as_f64() else fail :overflow
    run[at] = T.zero()
  }
}

// Rounds the sums into their products, and clears them for the next block.
inline fn end_block<T: Factor>(edit sums: [F64], edit products: [T]) fails Problem {
  require sums.size == products.size

  for at in 0..sums.size {
    products[at] = T.of_f64(sums[at]) else fail :overflow
    sums[at] = 0.0
  }
}

simd fn multiply_in_bands<L: Amount, R: Amount, T: Amount>(
  left: [L],
  right: [R],
  sizes: Sizes,
  times: fn(L, R) -> T?,
) -> List<T> fails Problem {
  spec lefts = wholes_of(left)
  spec rights = wholes_of(right)
  claim if fails { fails :overflow and T.range() is not :unlimited }
  claim if succeeds { result.size == sizes.batch * sizes.rows * sizes.columns }
  claim if succeeds {
    has_sums(result, 0, result.size, lefts, rights, sizes, sizes.depth)
  }

  Sizes { batch, rows, depth, columns } = sizes
  var products = List.filled(batch * rows * columns, T.zero())
  band = max(band_entries / max(columns, 1), 1)
  for matrix in 0..batch {
    spec first = matrix * rows * columns

    // The earlier matrices are finished, and the rest haven't been begun.
    invariant has_sums(products, 0, first, lefts, rights, sizes, depth)
    invariant has_sums(products, first, products.size, lefts, rights, sizes, 0)

    spec end = (matrix + 1) * rows * columns
    for start in 0..depth by band {
      invariant has_sums(products, 0, first, lefts, rights, sizes, depth)
      invariant has_sums(products, first, end, lefts, rights, sizes, min(start, depth))
      invariant has_sums(products, end, products.size, lefts, rights, sizes, 0)

      spec stop = min(start + band, depth)
      for row in matrix * rows..(matrix + 1) * rows {
        invariant has_sums(products, 0, first, lefts, rights, sizes, depth)
        invariant has_sums(products, first, row * columns, lefts, rights, sizes, stop)
        invariant has_sums(products, row * columns, end, lefts, rights, sizes, start)
        invariant has_sums(products, end, products.size, lefts, rights, sizes, 0)

        spec before = products
        for k in start..min(start + band, depth) {
          invariant every at in 0..products.size {
            if at < row * columns or at >= row * columns + columns {
              identical(products[at], before[at])
            }
          }

          invariant has_sums(
            products,
            row * columns,
            row * columns + columns,
            lefts,
            rights,
            sizes,
            k,
          )

          terms = right.chunk(matrix * depth + k, columns)
          add_multiple(edit products.chunk(row, columns), left[row * depth + k], terms, times)
          prove every at in row * columns..row * columns + columns {
            if T.range().is_exact() {
              whole_at(products, at) == partial_sum(lefts, rights, sizes, at, k + 1)
            }
          } by {
            next_term(lefts, rights, sizes, matrix, row, at - row * columns, k)
          }
        }
      }
    }
  }

  products
}

inline fn add_multiple<L: Amount, R: Amount, T: Amount>(
  edit sums: [T],
  factor: L,
  terms: [R],
  times: fn(L, R) -> T?,
) fails Problem {
  require sums.size == terms.size
  claim if fails { fails :overflow and T.range() is not :unlimited }
  claim if succeeds and T.range().is_exact() {
    every at in 0..sums.size {
      sums[at].whole() == (old sums)[at].whole() + factor.whole() * terms[at].whole()
    }
  }

  for at in 0..sums.size {
    invariant every done in 0..at {
      if T.range().is_exact() {
        sums[done].whole() == (old sums)[done].whole() + factor.whole() * terms[done].whole()
      }
    }

    product = times(factor, terms[at]) else fail :overflow
    sums[at] = sums[at].plus(product) else fail :overflow
  }
}

pub spec fn are_products(products: [Int], left: [Int], right: [Int], sizes: Sizes) -> Bool {
  every at, product in products { product == partial_sum(left, right, sizes, at, sizes.depth) }
}

// Whether each product in `from..to` is the sum of its first `count` terms.
spec fn has_sums<T: Amount>(
  products: [T],
  from: Int,
  to: Int,
  left: [Int],
  right: [Int],
  sizes: Sizes,
  count: Int,
) -> Bool {
  every at in from..to {
    if T.range().is_exact() {
      whole_at(products, at) == partial_sum(left, right, sizes, at, count)
    }
  }
}

// The sum of the first `count` terms of the product that's stored at a position.
pub spec fn partial_sum(left: [Int], right: [Int], sizes: Sizes, at: Int, count: Int) -> Int {
  if count <= 0 { return 0 }
  partial_sum(left, right, sizes, at, count - 1) + term_of(left, right, sizes, at, count - 1)
}

pub spec fn term_of(left: [Int], right: [Int], sizes: Sizes, at: Int, k: Int) -> Int {
  opaque

  if sizes.rows == 0 or sizes.columns == 0 { return 0 }
  (row, column) = (at / sizes.columns, at % sizes.columns)
  number_at(left, row * sizes.depth + k)
    * number_at(right, (row / sizes.rows * sizes.depth + k) * sizes.columns + column)
}

pub spec fn number_at(numbers: [Int], at: Int) -> Int { numbers.get(at) else 0 }
