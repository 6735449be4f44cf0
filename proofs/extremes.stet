// Why the first extreme of a row is the array's extreme along the axis.
part of named_axes

spec fn is_first_extreme<T: Comparable>(values: [T], best: Int, extreme: Extreme) -> Bool {
  0 <= best < values.size
    and (not numbers.is_ordered<T>() or every at, rival in values {
      does_as_well(values[best], rival, extreme)
        and (best <= at or not does_as_well(rival, values[best], extreme))
    })
}

// Whether a value and a label are those of the first extreme in a row of a table.
spec fn is_row_extreme<T: Comparable>(
  table: [T],
  row: Int,
  columns: [Text],
  extreme: Extreme,
  value: T,
  label: Text,
) -> Bool {
  start = row * columns.size
  0 <= start and start + columns.size <= table.size and any column in 0..columns.size {
    columns[column] == label
      and identical(value, table[start + column])
      and is_first_extreme(table[start..start + columns.size], column, extreme)
  }
}

// `table` is the array with the axis last, and its labels sorted.
proof fn extreme_of_row<T: Comparable>(
  array: NamedArray<T>,
  table: NamedArray<T>,
  others: [Axis],
  along: Axis,
  point: Point,
  extreme: Extreme,
  value: T,
  label: Text,
) {
  require identical(table.axes, others + [along]), are_same_axes(table.axes, array.axes)
  require along.labels().is_sorted(), is_inside(others, point)
  require every under: Point {
    if is_inside(table.axes, under) and is_inside(array.axes, under) {
      identical(table.value_at(under), array.value_at(under))
    }
  }

  require is_row_extreme(
    table.values(),
    position_of(others, point),
    along.labels(),
    extreme,
    value,
    label,
  )
  claim array.is_extreme_at(point, along.name, extreme, value, label)

  spec start = position_of(others, point) * along.size()
  true_totals.apart(others, [along])
  prove every other: Text {
    if along.position(other) is some(column) {
      identical(
        array.value_at(point.with_entry(along.name, other)),
        some(table.values()[start + column]),
      )
    } else {
      array.value_at(point.with_entry(along.name, other)) is none
    }
  } by {
    spec under = point.with_entry(along.name, other)
    positions.same_labels_same_position(others, point, under)
    prove is_inside(table.axes, under) == along.has(other)
    prove is_inside(array.axes, under) == along.has(other)
    prove position_of(table.axes, under) == start + index_on(along, under)
  }
}
