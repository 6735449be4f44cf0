// The lemmas on the terms of a matrix product.
part of matrices

proof fn next_term(
  left: [Int],
  right: [Int],
  sizes: Sizes,
  matrix: Int,
  row: Int,
  column: Int,
  k: Int,
) {
  require matrix >= 0, matrix * sizes.rows <= row < (matrix + 1) * sizes.rows
  require 0 <= column < sizes.columns, k >= 0
  claim partial_sum(left, right, sizes, row * sizes.columns + column, k + 1)
    == partial_sum(left, right, sizes, row * sizes.columns + column, k)
      + number_at(left, row * sizes.depth + k) * number_at(
        right,
        (matrix * sizes.depth + k) * sizes.columns + column,
      )
}

// The terms of one entry of one matrix of the product.
pub spec fn terms_of(
  left: [Int],
  right: [Int],
  sizes: Sizes,
  matrix: Int,
  row: Int,
  column: Int,
) -> [Int] {
  range_list(0, sizes.depth).map(
    k => number_at(left, (matrix * sizes.rows + row) * sizes.depth + k)
      * number_at(right, (matrix * sizes.depth + k) * sizes.columns + column)
  )
}

pub proof fn sum_of_terms(
  left: [Int],
  right: [Int],
  sizes: Sizes,
  matrix: Int,
  row: Int,
  column: Int,
) {
  require matrix >= 0, 0 <= row < sizes.rows, 0 <= column < sizes.columns

  spec at = (matrix * sizes.rows + row) * sizes.columns + column
  spec terms = terms_of(left, right, sizes, matrix, row, column)
  claim partial_sum(left, right, sizes, at, sizes.depth) == terms.sum()

  prove every k in 0..sizes.depth {
    partial_sum(left, right, sizes, at, k + 1) == partial_sum(left, right, sizes, at, k) + terms[k]
  }
}
