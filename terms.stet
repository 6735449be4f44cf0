// The partial results of a product: how an array is summed into one, how two are multiplied, and
// how their number type changes if they overflow.
part of named_axes

// A partial result is in the arrays' own type, unless it has overflowed that. Only then is it made
// of i128s, since converting a whole array can take ten times as long as multiplying by it. Such a
// term has all of its matched labels, so it needs no fill.
type Term<T: Amount> = own(NamedArray<T>) | in_i128(NamedArray<i128>)

fn Term.axes(self) -> [Axis] {
  match self {
    :own(array) => array.axes
    :in_i128(array) => array.axes
  }
}

fn Term.has_axis(self, name: Str) -> Bool {
  claim result == names_axis(@axes(), name)

  find_axis(@axes(), name) is not none
}

fn Term.rearranged(self, axes: [Axis], fill: T?) -> Term<T> fails Problem {
  proved require @covers(axes, fill)
  claim if count_of(axes) > max_entries { fails :too_large } else { succeeds }
  claim if succeeds {
    identical(result.axes(), axes) and (result is :own(_)) == (self is :own(_))
  }

  claim if succeeds { result.table(none).is_layout_of(@table(fill)) }

  match self {
    :own(array) => {
      laid_out = array.rearranged(axes, fill)
      proof same_values_same_table(laid_out, array, fill)
      :own(laid_out)
    }
    :in_i128(array) => {
      laid_out = array.rearranged(axes)
      proof same_values_same_table(laid_out, array, none)
      :in_i128(laid_out)
    }
  }
}

// The same values in the arrays' own type. It fails if one of them doesn't fit.
fn Term.into_array(self) -> NamedArray<T> fails Problem {
  claim if fails { fails :overflow and self is :in_i128(_) }
  claim if fails and T.range().is_exact() { not fits<T>(@table(none)) }
  claim if succeeds { identical(result.axes, @axes()) }
  claim if succeeds and T.range().is_exact() { identical(result.table(none), @table(none)) }

  match self {
    :own(array) => array
    :in_i128(array) => to_own_type<i128, T>(array, number => T.of_i128(number))
  }
}

// Gives what `sum_into` does, but only fills in the kept labels after the sum. Filling them in
// first would build a term for each of them under every summed label.
//
// This leaves out the labels that one array lacks, for any fill, and only until its own sum is
// done. It has none to leave out once `without_zero_terms` has taken them out of the whole product,
// which that only does for a fill of zero and finite values.
fn NamedArray.sum_then_fill<T: Amount, S: Amount>(
  self,
  kept: [Axis],
  summed: [Axis],
  fill: T?,
  add_up: fn([T]) -> S?,
) -> NamedArray<S> fails Problem {
  proved require has_distinct_names(kept + summed), count_of(kept + summed) > 0
  proved require @covers(kept + summed, fill)
  claim if fails {
    (fails :too_large and count_of(kept + summed) > max_entries)
      or (fails :overflow and S.range() is not :unlimited)
  }

  claim if succeeds { identical(result.axes, kept) }
  claim if succeeds and T.range().is_exact() {
    result.table(none).has_totals([@table(fill)], summed)
  }

  proof true_totals.apart(kept, summed)
  proof positions.count_of_both(kept, summed)
  value = fill else return @sum_into(kept, summed, fill, add_up)
  present = @without_missing_labels(kept)
  if present == kept { return @sum_into(kept, summed, fill, add_up) }

  proof positions.count_within(present, kept)
  sums = @sum_into(present, summed, fill, add_up)
  missing_terms = List.filled(entry_count(summed), value)
  missing_sum = add_up(missing_terms) else fail :overflow
  filled = sums.rearranged(kept, missing_sum)
  proof if T.range().is_exact() {
    prove every point: Point {
      if is_inside(kept, point) {
        filled.table(none).at(point) == total_at([@table(fill)], summed, point)
      }
    } by {
      if not is_inside(present, point) {
        true_totals.total_of_fills(
          @table(fill),
          summed,
          point,
          missing_terms.map(term => term.whole()),
        )
      }
    }
  }

  filled
}

// Some axes, without the labels that this array lacks on them.
fn NamedArray.without_missing_labels(self, axes: [Axis]) -> List<Axis> {
  claim result.size == axes.size and every at, axis in axes { result[at].is_within(axis) }
  claim every point: Point {
    if is_inside(axes, point) and not is_inside(result, point) {
      any own in @axes { names_axis(axes, own.name) and not is_on(own, point) }
    }
  }

  axes.map(axis => if find_axis(@axes, axis.name) is some(own) {
    axis.intersection(own)
  } else {
    axis
  })
}

// Lays two terms out as matrices and multiplies those, which sums over the `depth` axes.
fn matrix_product<T: Factor>(
  left: Term<T>,
  right: Term<T>,
  fill: T?,
  batch: [Axis],
  rows: [Axis],
  depth: [Axis],
  columns: [Axis],
) -> Term<T> fails Problem {
  spec group = [left.table(fill), right.table(fill)]
  spec layouts = [batch + rows + depth, batch + depth + columns, batch + rows + columns]
  proved require has_distinct_names(layouts[2]),
    has_distinct_names(depth),
    count_of(layouts[2]) > 0,
    count_of(depth) > 0
  proved require every axis in layouts[2] { not names_axis(depth, axis.name) }
  proved require left.covers(layouts[0], fill), right.covers(layouts[1], fill)
  proved require left.suits_type(), right.suits_type()
  claim if fails {
    (fails :too_large
        and max(count_of(layouts[0]), max(count_of(layouts[1]), count_of(layouts[2])))
          > max_entries)
      or (fails :overflow and T.range() is not :unlimited)
  }

  claim if succeeds { identical(result.axes(), layouts[2]) and result.suits_type() }
  claim if succeeds and T.range().is_exact() { result.table(fill).has_totals(group, depth) }

  proof { count_of_three(batch, rows, columns) }

  axes = batch + rows + columns
  _ = entry_count(axes)  // This refuses a product that's too large.
  sizes = matrices.Sizes {
    batch: entry_count(batch),
    rows: entry_count(rows),
    depth: entry_count(depth),
    columns: entry_count(columns),
  }

  left_matrices = left.rearranged(batch + rows + depth, fill)
  right_matrices = right.rearranged(batch + depth + columns, fill)
  product = left_matrices.times(right_matrices, sizes, axes)
  proof if T.range().is_exact() {
    matrix_product_has_totals(
      group,
      left_matrices.table(none),
      right_matrices.table(none),
      product.table(fill),
      batch,
      rows,
      depth,
      columns,
      sizes,
    )
  }

  product
}

// Multiplies two terms that are laid out as matrices. It fails if that overflows an i128 too.
fn Term.times<T: Factor>(self, other: Term<T>, sizes: matrices.Sizes, axes: [Axis]) -> Term<T>
    fails Problem {
  proved require has_distinct_names(axes),
    count_of(axes) == sizes.batch * sizes.rows * sizes.columns
  proved require @suits_type(), other.suits_type()
  claim if fails { fails :overflow and T.range() is not :unlimited }
  claim if succeeds { identical(result.axes(), axes) and result.suits_type() }
  claim if succeeds and T.range().is_exact() {
    matrices.are_products(result.wholes(), @wholes(), other.wholes(), sizes)
  }

  products = match (self, other) {
    (:own(left), :own(right)) => {
      own = matrices.multiply(left.values(), right.values(), sizes) catch :overflow {
        return :in_i128(
          NamedArray(axes, matrices.multiply_as_i128(left.values(), right.values(), sizes))
        )
      }

      return :own(NamedArray(axes, own))
    }
    (:own(left), :in_i128(right)) => matrices.multiply_as_i128(left.values(), right.values(), sizes)
    (:in_i128(left), :own(right)) => matrices.multiply_as_i128(left.values(), right.values(), sizes)
    (:in_i128(left), :in_i128(right)) =>
      matrices.multiply_as_i128(left.values(), right.values(), sizes)
  }

  :in_i128(NamedArray(axes, products))
}

// Whether a partial result overflows depends on the order of the work, and the answer mustn't. So
// a product that outgrows an i128 is done again on unlimited integers.
fn to_unlimited<T: Amount>(array: NamedArray<T>) -> NamedArray<Integer> fails Problem {
  claim if fails { fails :overflow and not T.range().is_exact() }
  claim if succeeds { identical(result.axes, array.axes) }
  claim if succeeds and T.range().is_exact() { identical(result.table(none), array.table(none)) }

  array.map(value => value.to_integer() else fail Problem.overflow)
}

// Takes an array of i128s or Integers back to the type `T`.
fn to_own_type<S: Amount, T: Amount>(array: NamedArray<S>, convert: fn(S) -> T?) -> NamedArray<T>
    fails Problem {
  claim if fails { fails :overflow }
  claim if fails and T.range().is_exact() { not fits<T>(array.table(none)) }
  claim if succeeds { identical(result.axes, array.axes) }
  claim if succeeds and T.range().is_exact() { identical(result.table(none), array.table(none)) }

  prove every at, number in array.values() {
    is_inside(array.axes, point_at(array.axes, at))
      and array.table(none).at(point_at(array.axes, at)) == number.whole()
  } by {
    positions.point_at_is_there(array.axes, at)
  }

  array.map(number => convert(number) else fail Problem.overflow)
}

spec fn Term.table(self, fill: T?) -> Table {
  match self {
    :own(array) => array.table(fill)
    :in_i128(array) => array.table(none)
  }
}

spec fn Term.wholes(self) -> [Int] { @table(none).values }

spec fn Term.covers(self, wanted: [Axis], fill: T?) -> Bool {
  match self {
    :own(array) => array.covers(wanted, fill)
    :in_i128(array) => array.covers(wanted, none)
  }
}

// An unlimited type has no use for i128s, which could overflow.
spec fn Term.suits_type(self) -> Bool { self is :own(_) or T.range() is not :unlimited }

spec fn fits<T: Amount>(table: Table) -> Bool {
  every point: Point {
    if is_inside(table.axes, point) { T.range().has(table.at(point)) }
  }
}
