// The inner loops of a product. Every product of two arrays comes down to a batch of matrix
// products.
import ./numbers { Factor }
import ./problem { Problem }

// A right matrix is taken in bands of about this many entries, which stay in the processor's cache
// while every left row passes over them.
const band_entries = 16_384

// Each left matrix is `rows` by `depth`, and each right one is `depth` by `columns`.
pub data Sizes { batch: Size, rows: Size, depth: Size, columns: Size }

// Multiplies matrices that are stored one after another, each row by row. Every entry adds its
// terms in order of depth, so how a float is rounded doesn't depend on its row or its column.
pub simd fn multiply<T: Factor>(left: [T], right: [T], sizes: Sizes) -> List<T> fails Problem {
  Sizes { batch, rows, depth, columns } = sizes
  var products = List.filled(batch * rows * columns, T.zero())
  band = max(band_entries / max(columns, 1), 1)
  for matrix in 0..batch {
    for start in 0..depth by band {
      for row in matrix * rows..(matrix + 1) * rows {
        for k in start..min(start + band, depth) {
          terms = right.chunk(matrix * depth + k, columns)
          add_multiple(edit products.chunk(row, columns), left[row * depth + k], terms)
        }
      }
    }
  }

  products
}

inline fn add_multiple<T: Factor>(edit sums: [T], factor: T, terms: [T]) fails Problem {
  require sums.size == terms.size

  for at in 0..sums.size {
    product = factor.times(terms[at]) else fail :overflow
    sums[at] = sums[at].plus(product) else fail :overflow
  }
}
