import random

// Works out each entry by itself, adding its terms in order of depth.
fn plain_multiply<T: Factor>(left: [T], right: [T], sizes: Sizes) -> List<T> {
  Sizes { batch, rows, depth, columns } = sizes
  var products = List<T>()
  for matrix in 0..batch {
    for row in 0..rows {
      for column in 0..columns {
        var sum = T.zero()
        for k in 0..depth {
          a = left[(matrix * rows + row) * depth + k]
          b = right[(matrix * depth + k) * columns + column]
          sum = sum.plus(a.times(b) else panic("too large")) else panic("too large")
        }

        products.push(sum)
      }
    }
  }

  products
}

// These go by `band_entries`, so that they still take several bands if it's tuned. They have a
// short last band, a full one, rows that outgrow a band, and a single column.
const banded_sizes: List<Sizes> = [
  Sizes { batch: 2, rows: 3, depth: 70, columns: band_entries / 32 - 5 },
  Sizes { batch: 2, rows: 2, depth: 64, columns: band_entries / 32 },
  Sizes { batch: 1, rows: 2, depth: 3, columns: band_entries + 1 },
  Sizes { batch: 1, rows: 2, depth: 2 * band_entries + 1, columns: 1 },
]

test "matrices of several bands have the plain product, even in a float's last bit" {
  sizes = each(banded_sizes)
  var rng = random.new(1)
  left = List.filled_by(sizes.batch * sizes.rows * sizes.depth, _ => rng.below(1999) - 999)
  right = List.filled_by(sizes.batch * sizes.depth * sizes.columns, _ => rng.below(1999) - 999)
  expect multiply(left, right, sizes) == plain_multiply(left, right, sizes)

  (thirds, sevenths) = (left.map(n => F64(n) / 3.0), right.map(n => F64(n) / 7.0))
  expect multiply(thirds, sevenths, sizes) == plain_multiply(thirds, sevenths, sizes)
}

// These are small whole numbers, so nothing is rounded and no term can hide in the error.
test "F32 matrices have the plain product, however their runs and blocks end" {
  rows = each(1, block_rows, 2 * block_rows + 1)
  depth = each(run_terms, run_terms + 1, 2 * run_terms, 4 * run_terms - 1)
  sizes = Sizes { batch: 2, rows, depth, columns: each(1, 37) }
  var rng = random.new(1)
  left = List.filled_by(2 * rows * depth, _ => F32(rng.below(199) - 99))
  right = List.filled_by(2 * depth * sizes.columns, _ => F32(rng.below(199) - 99))
  expect multiply(left, right, sizes) == plain_multiply(left, right, sizes)
}

test "an overflow in the last band is refused" {
  sizes = Sizes { batch: 1, rows: 1, depth: 3, columns: band_entries }
  var right = List.filled(3 * band_entries, i8(42))
  expect multiply(List.filled(3, i8(1)), right, sizes) == List.filled(band_entries, i8(126))

  right[3 * band_entries - 1] = 44
  expect multiply(List.filled(3, i8(1)), right, sizes) fails :overflow
}
