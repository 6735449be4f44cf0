// The inner loops of a product. Every product of two arrays comes down to a batch of matrix
// products.
part proofs/matrices

import ./numbers { Factor, whole_at }
import ./positions { row_and_column }
import ./problem { Problem }

// A right matrix is taken in bands of about this many entries, which stay in the processor's cache
// while every left row passes over them.
const band_entries = 16_384

// Each left matrix is `rows` by `depth`, and each right one is `depth` by `columns`.
pub data Sizes { batch: Size, rows: Size, depth: Size, columns: Size }

// Multiplies matrices that are stored one after another, each row by row. Every entry adds its
// terms in order of depth, so how a float is rounded doesn't depend on its row or its column.
pub simd fn multiply<T: Factor>(left: [T], right: [T], sizes: Sizes) -> List<T> fails Problem {
  claim if fails { fails :overflow and T.range() is not :unlimited }
  claim if succeeds { result.size == sizes.batch * sizes.rows * sizes.columns }
  claim if succeeds {
    has_sums(result, 0, result.size, left, right, sizes, sizes.depth)
  }

  Sizes { batch, rows, depth, columns } = sizes
  var products = List.filled(batch * rows * columns, T.zero())
  band = max(band_entries / max(columns, 1), 1)
  for matrix in 0..batch {
    spec first = matrix * rows * columns

    // The earlier matrices are finished, and the rest haven't been begun.
    invariant has_sums(products, 0, first, left, right, sizes, depth)
    invariant has_sums(products, first, products.size, left, right, sizes, 0)

    spec end = (matrix + 1) * rows * columns
    for start in 0..depth by band {
      invariant has_sums(products, 0, first, left, right, sizes, depth)
      invariant has_sums(products, first, end, left, right, sizes, min(start, depth))
      invariant has_sums(products, end, products.size, left, right, sizes, 0)

      spec stop = min(start + band, depth)
      for row in matrix * rows..(matrix + 1) * rows {
        invariant has_sums(products, 0, first, left, right, sizes, depth)
        invariant has_sums(products, first, row * columns, left, right, sizes, stop)
        invariant has_sums(products, row * columns, end, left, right, sizes, start)
        invariant has_sums(products, end, products.size, left, right, sizes, 0)

        spec before = products
        for k in start..min(start + band, depth) {
          invariant every at in 0..products.size {
            if at < row * columns or at >= row * columns + columns {
              identical(products[at], before[at])
            }
          }

          invariant has_sums(
            products,
            row * columns,
            row * columns + columns,
            left,
            right,
            sizes,
            k,
          )

          terms = right.chunk(matrix * depth + k, columns)
          add_multiple(edit products.chunk(row, columns), left[row * depth + k], terms)
          prove every at in row * columns..row * columns + columns {
            if T.range().is_exact() {
              whole_at(products, at) == partial_sum(left, right, sizes, at, k + 1)
            }
          } by {
            next_term(left, right, sizes, matrix, row, at - row * columns, k)
          }
        }
      }
    }
  }

  products
}

inline fn add_multiple<T: Factor>(edit sums: [T], factor: T, terms: [T]) fails Problem {
  require sums.size == terms.size
  claim if fails { fails :overflow and T.range() is not :unlimited }
  claim if succeeds and T.range().is_exact() {
    every at in 0..sums.size {
      sums[at].whole() == (old sums)[at].whole() + factor.whole() * terms[at].whole()
    }
  }

  for at in 0..sums.size {
    invariant every done in 0..at {
      if T.range().is_exact() {
        sums[done].whole() == (old sums)[done].whole() + factor.whole() * terms[done].whole()
      }
    }

    product = factor.times(terms[at]) else fail :overflow
    sums[at] = sums[at].plus(product) else fail :overflow
  }
}

// Whether each product in `from..to` is the sum of its first `count` terms.
pub spec fn has_sums<T: Factor>(
  products: [T],
  from: Int,
  to: Int,
  left: [T],
  right: [T],
  sizes: Sizes,
  count: Int,
) -> Bool {
  every at in from..to {
    if T.range().is_exact() {
      whole_at(products, at) == partial_sum(left, right, sizes, at, count)
    }
  }
}

// The sum of the first `count` terms of the product that's stored at a position.
pub spec fn partial_sum<T: Factor>(
  left: [T],
  right: [T],
  sizes: Sizes,
  at: Int,
  count: Int,
) -> Int {
  if count <= 0 { return 0 }
  partial_sum(left, right, sizes, at, count - 1) + term_of(left, right, sizes, at, count - 1)
}

pub spec fn term_of<T: Factor>(left: [T], right: [T], sizes: Sizes, at: Int, k: Int) -> Int {
  opaque

  if sizes.rows == 0 or sizes.columns == 0 { return 0 }
  (row, column) = (at / sizes.columns, at % sizes.columns)
  whole_at(left, row * sizes.depth + k)
    * whole_at(right, (row / sizes.rows * sizes.depth + k) * sizes.columns + column)
}
