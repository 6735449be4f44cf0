// Why setting aside the axes with a single label changes no position and no total.
part of named_axes

spec fn beside_singles(axes: [Axis], singles: Singles) -> [Axis] {
  axes.filter(axis => not singles.has(axis.name))
}

// The singles that have the names of these axes, in their order.
spec fn singles_for(axes: [Axis], singles: Singles) -> [Axis] {
  axes.filter(axis => singles.has(axis.name)).map(axis => singles.get(axis.name) else axis)
}

// Whether each of the singles is one of these axes, and has one label.
spec fn are_singles_of(singles: Singles, axes: [Axis]) -> Bool {
  every name, single in singles {
    single.name == name and single.size() == 1 and any axis in axes { identical(axis, single) }
  }
}

// Whether each of these axes that's to be set aside has one label.
spec fn can_set_aside(axes: [Axis], singles: Singles) -> Bool {
  every axis in axes { not singles.has(axis.name) or axis.size() == 1 }
}

// Whether none of these axes lacks the label of its single.
spec fn have_singles(axes: [Axis], singles: Singles) -> Bool {
  every own in axes {
    singles.get(own.name) is not some(single) or single.is_within(own)
  }
}

spec fn is_under(singles: Singles, point: Point) -> Bool {
  every _, single in singles { is_on(single, point) }
}

// Whether each factor has its table's values under the single labels, and none of their axes.
spec fn are_under(factors: [Table], tables: [Table], singles: Singles) -> Bool {
  factors.size == tables.size and every at, factor in factors {
    (every axis in factor.axes { not singles.has(axis.name) }) and every point: Point {
      if is_under(singles, point) { factor.at(point) == tables[at].at(point) }
    }
  }
}

proof fn singles_take_no_room(axes: [Axis], singles: Singles) {
  require can_set_aside(axes, singles)
  decreases axes.size
  claim count_of(beside_singles(axes, singles)) == count_of(axes)
  claim every point: Point {
    position_of(beside_singles(axes, singles), point) == position_of(axes, point)
  }

  if axes.last() is some(last) {
    spec rest = axes[..axes.size - 1]
    singles_take_no_room(rest, singles)
    if singles.has(last.name) {
      prove identical(beside_singles(axes, singles), beside_singles(rest, singles))
    }
  }
}

// An array can be laid out with its singles first, and its values are then where the rest has them.
proof fn singles_go_first(axes: [Axis], singles: Singles) {
  spec (picked, rest) = (singles_for(axes, singles), beside_singles(axes, singles))

  require has_distinct_names(axes), have_singles(axes, singles)
  require every _, single in singles { single.size() == 1 }

  claim has_distinct_names(rest) and has_distinct_names(picked + rest)
  claim names_within(axes, picked + rest)
  claim count_of(picked + rest) == count_of(rest) and count_of(rest) <= count_of(axes)
  claim every point: Point {
    position_of(picked + rest, point) == position_of(rest, point)
  }

  claim every point: Point {
    if is_under(singles, point) {
      is_inside(rest, point) == is_inside(axes, point)
        and is_inside(picked + rest, point) == is_inside(axes, point)
    }
  }

  spec own = axes.filter(axis => singles.has(axis.name))
  prove has_distinct_names(own), has_distinct_names(rest)
  prove picked.size == own.size and every at, one in picked {
    one.name == own[at].name and one.size() == 1 and identical(singles.get(one.name), some(one))
  }

  prove identical(beside_singles(picked, singles), [])
  prove identical(beside_singles(rest, singles), rest)
  prove identical(beside_singles(picked + rest, singles), rest)
  singles_take_no_room(picked + rest, singles)

  if count_of(axes) > 0 { positions.count_within(rest, axes) }
}

// With just one single, the rest are the axes that have another name.
proof fn beside_one_single(axes: [Axis], singles: Singles, name: Str) {
  require every other: Text { singles.has(other) == (other == name) }
  decreases axes.size
  claim identical(beside_singles(axes, singles), axes.filter(axis => axis.name != name))

  if axes.size > 0 { beside_one_single(axes[..axes.size - 1], singles, name) }
}

// An array's names are still among the matched ones once both have lost their singles.
proof fn rest_is_within(own: [Axis], matched: [Axis], singles: Singles) {
  require names_within(own, matched)
  claim names_within(beside_singles(own, singles), beside_singles(matched, singles))
}

proof fn same_values_same_product(a: [Table], b: [Table], point: Point) {
  require a.size == b.size, every at, table in a { table.at(point) == b[at].at(point) }
  decreases a.size
  claim true_totals.product_at(a, point) == true_totals.product_at(b, point)

  if a.size > 0 {
    same_values_same_product(a[..a.size - 1], b[..b.size - 1], point)
  }
}

// A sum over a single label has just the term under it. `a` may lack the labels of the singles.
proof fn total_beside_singles(
  factors: [Table],
  tables: [Table],
  summed: [Axis],
  singles: Singles,
  a: Point,
  b: Point,
) {
  require are_under(factors, tables, singles)
  require every name: Text { singles.has(name) or a.get(name) == b.get(name) }
  require every name, single in singles {
    single.name == name and single.size() == 1 and (names_axis(summed, name) or is_on(single, b))
  }

  require every axis in summed {
    singles.get(axis.name) is not some(single) or identical(single, axis)
  }

  decreases summed.size
  claim total_at(factors, beside_singles(summed, singles), a) == total_at(tables, summed, b)

  if summed.first() is some(first) {
    spec rest = beside_singles(summed[1..], singles)
    if singles.has(first.name) {
      spec under = b.with_entry(first.name, first.labels()[0])
      total_beside_singles(factors, tables, summed[1..], singles, a, under)
    } else {
      prove every label in first.labels() {
        total_at(factors, rest, a.with_entry(first.name, label))
          == total_at(tables, summed[1..], b.with_entry(first.name, label))
      } by {
        total_beside_singles(
          factors,
          tables,
          summed[1..],
          singles,
          a.with_entry(first.name, label),
          b.with_entry(first.name, label),
        )
      }
    }
  } else {
    true_totals.same_labels_same_product(factors, a, b)
    prove is_under(singles, b)
    same_values_same_product(factors, tables, b)
  }
}

// The point with the labels of those singles that are among some axes.
spec fn moved_under(point: Point, axes: [Axis], singles: Singles) -> Point {
  decreases axes.size
  claim every name: Text { singles.has(name) or result.get(name) == point.get(name) }
  claim every axis in axes {
    if singles.get(axis.name) is some(single) and single.size() > 0 {
      result.get(axis.name) == single.labels()[0]
    }
  }

  last = axes.last() else return point
  rest = moved_under(point, axes[..axes.size - 1], singles)
  if singles.get(last.name) is some(single) and single.size() > 0 {
    rest.with_entry(last.name, single.labels()[0])
  } else {
    rest
  }
}

proof fn all_have_singles(operands: [List<Axis>], singles: Singles) {
  spec all = operands.flat_map(axes => axes)

  require have_singles(all, singles)

  claim every axes in operands { have_singles(axes, singles) }
}
