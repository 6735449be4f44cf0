// The inner loops of a product. Every product of two arrays comes down to a batch of matrix
// products.
import ./numbers { Factor }
import ./problem { Problem }

// Each left matrix is `rows` by `depth`, and each right one is `depth` by `columns`.
pub data Sizes { batch: Size, rows: Size, depth: Size, columns: Size }

// Multiplies matrices that are stored one after another, each row by row. Every entry adds its
// terms in order of depth, so how a float is rounded doesn't depend on its row or its column.
pub fn multiply<T: Factor>(left: [T], right: [T], sizes: Sizes) -> List<T> fails Problem {
  Sizes { batch, rows, depth, columns } = sizes
  var products = List.filled(batch * rows * columns, T.zero())
  for row in 0..batch * rows {
    matrix = right.chunk(row / rows, depth * columns)
    for k, factor in left.chunk(row, depth) {
      add_multiple(edit products.chunk(row, columns), factor, matrix.chunk(k, columns))
    }
  }

  products
}

fn add_multiple<T: Factor>(edit sums: [T], factor: T, terms: [T]) fails Problem {
  require sums.size == terms.size

  for at in 0..sums.size {
    product = factor.times(terms[at]) else fail :overflow
    sums[at] = sums[at].plus(product) else fail :overflow
  }
}
