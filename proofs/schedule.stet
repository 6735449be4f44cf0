// Why a schedule gives the true totals. Each step merges some terms, and what's left to do on the
// terms always gives the totals of the original arrays.
part of named_axes

spec fn Schedule.can_use_term<T: Amount>(self, term: Term<T>, fill: T?) -> Bool {
  names_within(term.axes(), @axes.matched())
    and term.covers(@axes.matched(), fill)
    and term.suits_type()
}

spec fn Schedule.can_use_all<T: Amount>(self, terms: [Term<T>?], fill: T?) -> Bool {
  every term in terms { term is not some(unused) or @can_use_term(unused, fill) }
}

// Whether the schedule was made for these arrays, and has something to multiply.
spec fn Schedule.can_run<T: Copy + Owned>(self, arrays: [NamedArray<T>], fill: T?) -> Bool {
  identical(@network.operands, arrays.map(array => array.axes))
    and @axes.is_for(arrays, fill)
    and count_of(@axes.matched()) > 0
}

// Whether the first few arrays have been made into terms, and the totals are as they were.
spec fn Schedule.has_begun(self, terms: [Table], originals: [Table]) -> Bool {
  terms.size <= originals.size
    and (every term, table in terms { @has_axes_of(term, table) })
    and stand_for(terms + originals[terms.size..], originals, @axes.kept, @axes.summed)
}

// Whether these are the terms after some steps, and the totals are as they were.
spec fn Schedule.has_reached(self, steps: Int, terms: [Table], originals: [Table]) -> Bool {
  terms.size == originals.size + steps
    and (every term, table in terms {
      if is_left(@network.order, originals.size, steps, term) {
        @has_axes_of(term, table)
      } else {
        identical(table, merging.one())
      }
    })
    and stand_for(terms, originals, @axes.kept, @axes.summed)
}

spec fn Schedule.has_axes_of(self, term: Int, table: Table) -> Bool {
  every name: Text { names_axis(table.axes, name) == @network.carries(term, name) }
}

// A term that has been used counts as a factor of one.
spec fn tables_left<T: Amount>(terms: [Term<T>?], fill: T?) -> [Table] {
  terms.map(term => if term is some(unused) { unused.table(fill) } else { merging.one() })
}

// Where a point's entry is in a batch of matrices.
proof fn place_in_matrices(batch: [Axis], rows: [Axis], columns: [Axis], point: Point) {
  spec axes = batch + rows + columns
  claim is_inside(axes, point)
    == (is_inside(batch, point) and is_inside(rows, point) and is_inside(columns, point))
  claim position_of(axes, point)
    == (position_of(batch, point) * count_of(rows) + position_of(rows, point)) * count_of(columns)
      + position_of(columns, point)
}

// Laid out as matrices, two tables have their totals over the depth in the matrices' product.
proof fn matrix_product_has_totals(
  group: [Table],
  left: Table,
  right: Table,
  product: Table,
  batch: [Axis],
  rows: [Axis],
  depth: [Axis],
  columns: [Axis],
  sizes: matrices.Sizes,
) {
  require has_distinct_names(depth)
  require sizes.rows == count_of(rows),
    sizes.depth == count_of(depth),
    sizes.columns == count_of(columns)
  require identical(left.axes, batch + rows + depth), identical(right.axes, batch + depth + columns)
  require identical(product.axes, batch + rows + columns),
    product.values.size == count_of(product.axes)
  require every axis in product.axes { not names_axis(depth, axis.name) }
  require group.size == 2, left.is_layout_of(group[0]), right.is_layout_of(group[1])
  require matrices.are_products(product.values, left.values, right.values, sizes)
  claim product.has_totals(group, depth)

  prove every point: Point {
    if is_inside(product.axes, point) { product.at(point) == total_at(group, depth, point) }
  } by {
    place_in_matrices(batch, rows, columns, point)
    spec (matrix, row, column) =
      (position_of(batch, point), position_of(rows, point), position_of(columns, point))
    spec terms = matrices.terms_of(left.values, right.values, sizes, matrix, row, column)
    matrices.sum_of_terms(left.values, right.values, sizes, matrix, row, column)
    prove every filled: Point {
      if true_totals.extends(filled, point, depth) {
        terms[position_of(depth, filled)] == true_totals.product_at(group, filled)
      }
    } by {
      // Giving the point a depth doesn't move it along the batch, the rows or the columns.
      proof {
        true_totals.stays_in_place(filled, point, depth, batch)
        true_totals.stays_in_place(filled, point, depth, rows)
        true_totals.stays_in_place(filled, point, depth, columns)
      }

      place_in_matrices(batch, rows, depth, filled)
      place_in_matrices(batch, depth, columns, filled)
      spec k = position_of(depth, filled)
      prove group[0].at(filled) == left.at(filled) and group[1].at(filled) == right.at(filled)
      prove group[0].at(filled)
        == matrices.number_at(left.values, (matrix * sizes.rows + row) * sizes.depth + k)
      prove group[1].at(filled)
        == matrices.number_at(right.values, (matrix * sizes.depth + k) * sizes.columns + column)
      true_totals.product_of_two(group, filled)
    }

    true_totals.total_of_terms(group, depth, point, terms)
  }
}

// Three sets of the matched axes, with no name in common, make a layout that's no larger than all.
proof fn three_selections(a: [Axis], b: [Axis], c: [Axis], matched: [Axis]) {
  require is_selection(a, matched),
    is_selection(b, matched),
    is_selection(c, matched),
    count_of(matched) > 0
  require every name: Text {
    not (names_axis(a, name) and names_axis(b, name))
      and not (names_axis(a, name) and names_axis(c, name))
      and not (names_axis(b, name) and names_axis(c, name))
  }

  claim is_selection(a + b + c, matched)
  claim every name: Text {
    names_axis(a + b + c, name)
      == (names_axis(a, name) or names_axis(b, name) or names_axis(c, name))
  }

  claim 0 < count_of(a + b + c) <= count_of(matched)

  merging.both_selections(a, b, matched)
  merging.both_selections(a + b, c, matched)
  merging.selection_fits(a + b + c, matched)
}

proof fn count_of_three(a: [Axis], b: [Axis], c: [Axis]) {
  claim count_of(a + b + c) == count_of(a) * count_of(b) * count_of(c)
  claim if count_of(a + b + c) > 0 {
    max(count_of(a), max(count_of(b), count_of(c))) <= count_of(a + b + c)
  }

  positions.count_of_both(a, b)
}

// An array may be summed first over the axes that only it has.
proof fn Schedule.take_first_step(self, terms: [Table], merged: Table, originals: [Table]) {
  spec term = terms.size

  require identical(@network.operands, originals.map(table => table.axes)),
    @has_begun(terms, originals),
    term < originals.size,
    @has_axes_of(term, merged)
  require identical(merged, originals[term]) or is_merge(merged, [originals[term]], @axes.matched())

  claim @has_begun(terms + [merged], originals)

  spec before = terms + originals[term..]
  spec after = (terms + [merged]) + originals[term + 1..]
  spec rest = before.with_item_at(term, merging.one())
  if not identical(merged, originals[term]) {
    merging.take_out(after, term)
    prove identical(after.with_item_at(term, merging.one()), rest)
    prove every other in 0..originals.size {
      every name: Text {
        if names_axis(rest[other].axes, name) {
          other != term and names_axis(@network.operands[other], name)
        }
      }
    }

    prove every name: Text {
      if is_held([originals[term]], name) and not names_axis(merged.axes, name) {
        not names_axis(@axes.kept, name) and not is_held(rest, name)
      }
    }

    merging.merging_keeps_totals(
      before,
      after,
      rest,
      [originals[term]],
      merged,
      originals,
      @axes.kept,
      @axes.summed,
    )
  }
}

// Two terms may be replaced by their product, since it only loses axes that nothing else needs.
proof fn Schedule.take_step(self, step: Int, terms: [Table], merged: Table, originals: [Table]) {
  require identical(@network.operands, originals.map(table => table.axes)),
    0 <= step < @network.order.size,
    @has_reached(step, terms, originals)

  spec (left, right) = (@network.order[step].0, @network.order[step].1)
  spec group = [terms[left], terms[right]]
  spec rest = terms.with_item_at(left, merging.one()).with_item_at(right, merging.one())

  require is_merge(merged, group, @axes.matched())
  require every name: Text {
    names_axis(merged.axes, name)
      == if names_axis(terms[left].axes, name) and names_axis(terms[right].axes, name) {
        @network.carries(terms.size, name)
      } else {
        names_axis(terms[left].axes, name) or names_axis(terms[right].axes, name)
      }
  }

  claim @has_reached(step + 1, rest + [merged], originals)

  merging.take_out_two(terms, left, right)

  merging.merging_keeps_totals(
    terms,
    rest + [merged],
    rest,
    group,
    merged,
    originals,
    @axes.kept,
    @axes.summed,
  )
}

// After the last step there's one term, with nothing left to sum.
proof fn Schedule.finish(self, terms: [Table], originals: [Table]) {
  require identical(@network.operands, originals.map(table => table.axes)),
    @has_reached(@network.order.size, terms, originals)
  claim every term in 0..terms.size - 1 { identical(terms[term], merging.one()) }
  claim names_within(terms[terms.size - 1].axes, @axes.kept)
  claim every axis in @axes.summed { not names_axis(terms[terms.size - 1].axes, axis.name) }

  prove every axis in terms[terms.size - 1].axes { names_axis(@axes.kept, axis.name) }
}
