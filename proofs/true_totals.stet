// What a sum of products is, in whole numbers of any size, and why the order of its axes and labels
// has no say. These definitions are only for claims.
import ../axis { Axis, are_same_axes, has_distinct_names, labels_within, names_axis }
import ./positions {
  Point, count_of, count_of_both, index_on, is_inside, is_on, position_of,
  same_labels_same_position,
}

// An array's values as whole numbers, and the number that stands in for an entry that it lacks.
pub spec data Table { axes: List<Axis>, values: List<Int>, fill: Int }

pub spec fn Table.at(self, point: Point) -> Int {
  if is_inside(@axes, point) { @values.get(position_of(@axes, point)) else 0 } else { @fill }
}

// The product of the values that the tables have under a point's labels.
pub spec fn product_at(tables: [Table], point: Point) -> Int {
  last = tables.last() else return 1
  product_at(tables[..tables.size - 1], point) * last.at(point)
}

// The sum of that product over every way to give the point a label on each summed axis.
pub spec fn total_at(tables: [Table], summed: [Axis], point: Point) -> Int {
  decreases summed.size

  first = summed.first() else return product_at(tables, point)
  first.labels().sum(label => total_at(tables, summed[1..], point.with_entry(first.name, label)))
}

// Whether each of a table's values is the total under its labels.
pub spec fn Table.has_totals(self, tables: [Table], summed: [Axis]) -> Bool {
  every point: Point {
    if is_inside(@axes, point) { @at(point) == total_at(tables, summed, point) }
  }
}

// Whether a table has a value for each entry, which is the one that `source` has under its labels.
pub spec fn Table.is_layout_of(self, source: Table) -> Bool {
  @values.size == count_of(@axes) and every point: Point {
    if is_inside(@axes, point) { @at(point) == source.at(point) }
  }
}

pub proof fn product_of_two(tables: [Table], point: Point) {
  require tables.size == 2
  claim product_at(tables, point) == tables[0].at(point) * tables[1].at(point)
}

// A product only depends on the labels of its tables' own axes.
pub proof fn same_labels_same_product(tables: [Table], a: Point, b: Point) {
  require every table in tables {
    every axis in table.axes { a.get(axis.name) == b.get(axis.name) }
  }

  claim product_at(tables, a) == product_at(tables, b)

  if tables.last() is some(last) {
    same_labels_same_product(tables[..tables.size - 1], a, b)
    same_labels_same_position(last.axes, a, b)
  }
}

proof fn same_labels_same_total(tables: [Table], summed: [Axis], a: Point, b: Point) {
  require every name: Text { a.get(name) == b.get(name) }
  decreases summed.size
  claim total_at(tables, summed, a) == total_at(tables, summed, b)

  if summed.first() is some(first) {
    prove every label in first.labels() {
      total_at(tables, summed[1..], a.with_entry(first.name, label))
        == total_at(tables, summed[1..], b.with_entry(first.name, label))
    } by {
      same_labels_same_total(
        tables,
        summed[1..],
        a.with_entry(first.name, label),
        b.with_entry(first.name, label),
      )
    }
  } else {
    same_labels_same_product(tables, a, b)
  }
}

// Two nested sums can be swapped.
proof fn swap_first_two(tables: [Table], x: Axis, y: Axis, rest: [Axis], point: Point) {
  require x.name != y.name
  claim total_at(tables, [x] + ([y] + rest), point) == total_at(tables, [y] + ([x] + rest), point)

  prove every a in x.labels() {
    every b in y.labels() {
      total_at(tables, rest, point.with_entry(x.name, a).with_entry(y.name, b))
        == total_at(tables, rest, point.with_entry(y.name, b).with_entry(x.name, a))
    }
  } by {
    same_labels_same_total(
      tables,
      rest,
      point.with_entry(x.name, a).with_entry(y.name, b),
      point.with_entry(y.name, b).with_entry(x.name, a),
    )
  }

  sum_by_rows_or_columns(
    x.labels(),
    y.labels(),
    (a, b) => total_at(tables, rest, point.with_entry(x.name, a).with_entry(y.name, b)),
    a => total_at(tables, [y] + rest, point.with_entry(x.name, a)),
    b => total_at(tables, [x] + rest, point.with_entry(y.name, b)),
  )
}

proof fn move_to_front(tables: [Table], summed: [Axis], at: Int, point: Point) {
  require has_distinct_names(summed), 0 <= at < summed.size
  decreases at
  claim total_at(tables, summed, point)
    == total_at(tables, [summed[at]] + summed.without(at), point)

  if at > 0 {
    spec first = summed[0]
    spec rest = summed[1..].without(at - 1)
    prove every label in first.labels() {
      total_at(tables, summed[1..], point.with_entry(first.name, label))
        == total_at(tables, [summed[at]] + rest, point.with_entry(first.name, label))
    } by {
      move_to_front(tables, summed[1..], at - 1, point.with_entry(first.name, label))
    }

    swap_first_two(tables, first, summed[at], rest, point)
  }
}

// The order of the summed axes, and of their labels, doesn't matter.
pub proof fn total_in_any_order(tables: [Table], a: [Axis], b: [Axis], point: Point) {
  require are_same_axes(a, b)
  decreases a.size
  claim total_at(tables, a, point) == total_at(tables, b, point)

  if a.first() is some(first) and b.find_where(other => other.name == first.name) is some(at) {
    move_to_front(tables, b, at, point)
    prove every label in first.labels() {
      total_at(tables, a[1..], point.with_entry(first.name, label))
        == total_at(tables, b.without(at), point.with_entry(first.name, label))
    } by {
      total_in_any_order(tables, a[1..], b.without(at), point.with_entry(first.name, label))
    }

    first.labels_reordered(b[at])
    permutation_sum(
      first.labels(),
      b[at].labels(),
      label => total_at(tables, b.without(at), point.with_entry(first.name, label)),
    )
  }
}

pub proof fn position_of_both(a: [Axis], b: [Axis], point: Point) {
  claim position_of(a + b, point) == position_of(a, point) * count_of(b) + position_of(b, point)

  if b.size > 0 { position_of_both(a, b[..b.size - 1], point) }
}

// Whether `filled` is the point with a label for each summed axis.
pub spec fn extends(filled: Point, point: Point, summed: [Axis]) -> Bool {
  is_inside(summed, filled) and every name: Text {
    names_axis(summed, name) or filled.get(name) == point.get(name)
  }
}

// If a list has a total's terms in row-major order, the total is its sum.
pub proof fn total_of_terms(tables: [Table], summed: [Axis], point: Point, terms: [Int]) {
  require has_distinct_names(summed), terms.size == count_of(summed)
  require every filled: Point {
    if extends(filled, point, summed) {
      terms[position_of(summed, filled)] == product_at(tables, filled)
    }
  }

  decreases summed.size
  claim total_at(tables, summed, point) == terms.sum()

  if summed.first() is some(first) {
    spec rest = summed[1..]
    spec size = count_of(rest)
    count_of_both([first], rest)
    prove summed == [first] + rest
    prove terms.size == first.size() * size
    prove every at in 0..first.size() {
      total_at(tables, rest, point.with_entry(first.name, first.labels()[at]))
        == terms[at * size..at * size + size].sum()
    } by {
      spec start = point.with_entry(first.name, first.labels()[at])
      prove every filled: Point {
        if extends(filled, start, rest) {
          terms[at * size..at * size + size][position_of(rest, filled)]
            == product_at(tables, filled)
        }
      } by {
        prove filled.get(first.name) == first.labels()[at]
        prove extends(filled, point, summed)
        prove index_on(first, filled) == at
        position_of_both([first], rest, filled)
      }

      total_of_terms(tables, rest, start, terms[at * size..at * size + size])
    }

    prove every done in 0..first.size() + 1 {
      first.labels()[..done]
          .sum(label => total_at(tables, rest, point.with_entry(first.name, label)))
        == terms[..done * size].sum()
    }
  } else {
    prove extends(point, point, summed)
  }
}

// Under a label that a table lacks, every term of a total is the fill.
pub proof fn total_of_fills(table: Table, summed: [Axis], point: Point, terms: [Int]) {
  require has_distinct_names(summed), terms.size == count_of(summed)
  require every term in terms { term == table.fill }
  require any axis in table.axes { not names_axis(summed, axis.name) and not is_on(axis, point) }
  claim total_at([table], summed, point) == terms.sum()

  total_of_terms([table], summed, point, terms)
}

// Whether some table lacks a label, and has zeros in its place.
pub spec fn is_zero_under(tables: [Table], name: Str, label: Str) -> Bool {
  any table in tables {
    table.fill == 0 and any axis in table.axes { axis.name == name and not axis.has(label) }
  }
}

// Whether `fewer` is the summed axes, with no label left out unless its terms are all zero.
pub spec fn only_lacks_zeros(fewer: [Axis], summed: [Axis], tables: [Table]) -> Bool {
  fewer.size == summed.size and every at, axis in summed {
    fewer[at].is_within(axis) and every label in axis.labels() {
      fewer[at].has(label) or is_zero_under(tables, axis.name, label)
    }
  }
}

proof fn total_of_zeros(tables: [Table], summed: [Axis], point: Point, name: Text, label: Text) {
  require is_zero_under(tables, name, label), point.get(name) == label, not names_axis(summed, name)
  decreases summed.size
  claim total_at(tables, summed, point) == 0

  if summed.first() is some(first) {
    prove every other in first.labels() {
      total_at(tables, summed[1..], point.with_entry(first.name, other)) == 0
    } by {
      total_of_zeros(tables, summed[1..], point.with_entry(first.name, other), name, label)
    }
  } else {
    product_of_zero(tables, point)
  }
}

proof fn product_of_zero(tables: [Table], point: Point) {
  require any table in tables { table.at(point) == 0 }
  claim product_at(tables, point) == 0

  if tables[tables.size - 1].at(point) != 0 { product_of_zero(tables[..tables.size - 1], point) }
}

// A total is the same without the labels whose terms are all zero.
pub proof fn total_without_zeros(tables: [Table], fewer: [Axis], summed: [Axis], point: Point) {
  require has_distinct_names(summed), only_lacks_zeros(fewer, summed, tables)
  decreases summed.size
  claim total_at(tables, fewer, point) == total_at(tables, summed, point)

  if summed.first() is some(first) {
    prove every label in fewer[0].labels() {
      total_at(tables, fewer[1..], point.with_entry(first.name, label))
        == total_at(tables, summed[1..], point.with_entry(first.name, label))
    } by {
      total_without_zeros(tables, fewer[1..], summed[1..], point.with_entry(first.name, label))
    }

    prove every label in first.labels() {
      if not fewer[0].has(label) {
        total_at(tables, summed[1..], point.with_entry(first.name, label)) == 0
      }
    } by {
      total_of_zeros(tables, summed[1..], point.with_entry(first.name, label), first.name, label)
    }

    spec shared = first.labels().filter(label => fewer[0].has(label))
    fewer[0].labels_among(first)
    permutation_sum(
      fewer[0].labels(),
      shared,
      label => total_at(tables, summed[1..], point.with_entry(first.name, label)),
    )
  }
}

// Under a kept label that's left out, the total is zero.
pub proof fn total_under_zeros(
  tables: [Table],
  fewer: [Axis],
  kept: [Axis],
  summed: [Axis],
  point: Point,
) {
  require only_lacks_zeros(fewer, kept, tables), is_inside(kept, point), not is_inside(fewer, point)
  require every axis in fewer { not names_axis(summed, axis.name) }
  claim total_at(tables, summed, point) == 0

  if fewer.find_where(axis => not is_on(axis, point)) is some(at)
      and point.get(kept[at].name) is some(label) {
    total_of_zeros(tables, summed, point, kept[at].name, label)
  }
}

// Filling in the summed axes doesn't move a point along any others.
pub proof fn stays_in_place(filled: Point, point: Point, summed: [Axis], others: [Axis]) {
  require extends(filled, point, summed), is_inside(others, point)
  require every axis in others { not names_axis(summed, axis.name) }
  claim is_inside(others, filled) and position_of(others, filled) == position_of(others, point)
}

// Two lists that have no name twice between them have none in common.
pub proof fn apart(a: [Axis], b: [Axis]) {
  require has_distinct_names(a + b)
  claim has_distinct_names(a) and has_distinct_names(b)
  claim every axis in a { not names_axis(b, axis.name) }
}

pub spec fn row_sum(values: [Int], row: Int, size: Int) -> Int {
  if row >= 0 and size >= 0 and row * size + size <= values.size {
    values[row * size..row * size + size].sum()
  } else {
    0
  }
}

// If the summed axes are laid out last, each total is the sum of a row.
pub proof fn rows_are_totals(source: Table, terms: Table, kept: [Axis], summed: [Axis]) {
  require identical(terms.axes, kept + summed),
    has_distinct_names(terms.axes),
    terms.is_layout_of(source)
  claim every point: Point {
    if is_inside(kept, point) {
      row_sum(terms.values, position_of(kept, point), count_of(summed))
        == total_at([source], summed, point)
    }
  } by {
    count_of_both(kept, summed)
    spec start = position_of(kept, point) * count_of(summed)
    spec row = terms.values[start..start + count_of(summed)]
    prove every filled: Point {
      if extends(filled, point, summed) {
        row[position_of(summed, filled)] == product_at([source], filled)
      }
    } by {
      stays_in_place(filled, point, summed, kept)
      position_of_both(kept, summed, filled)
    }

    total_of_terms([source], summed, point, row)
  }
}

// Splitting some axes by name, and reordering those that are named, leaves the same axes.
pub proof fn split_keeps_axes(axes: [Axis], names: [Text], summed: [Axis]) {
  spec kept = axes.filter(axis => not names.has(axis.name))
  spec named = axes.filter(axis => names.has(axis.name))

  require has_distinct_names(axes), has_distinct_names(summed)
  require every name in names { names_axis(summed, name) }
  require every one in summed {
    names.has(one.name) and any axis in axes { axis.is_within(one) and one.is_within(axis) }
  }

  claim are_same_axes(summed, named)
  claim are_same_axes(kept + summed, axes)

  prove has_distinct_names(named), has_distinct_names(kept)
}
