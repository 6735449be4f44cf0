// Why a group's columns and fills give its true total.
part of named_axes

// Whether a group has a column for each of these labels that the axis has, and a fill for each
// other.
spec fn Group.is_for(self, labels: [Text], axis: Axis, fill: Int) -> Bool {
  (every column in @columns { column < axis.size() })
    and is_permutation(
      @columns.map(column => axis.labels().get(column) else ""),
      labels.filter(label => axis.has(label)),
    )
    and (not T.range().is_exact()
      or @fills.sum(term => term.whole()) == fill * (labels.size - @columns.size))
}

spec fn Group.sum_in(self, values: [Int], start: Int) -> Int {
  @fills.sum(term => term.whole()) + @columns.sum(column => values.get(start + column) else 0)
}

proof fn Group.has_total(
  self,
  labels: [Text],
  source: Table,
  table: Table,
  others: [Axis],
  own: Axis,
  point: Point,
) {
  require T.range().is_exact(), @is_for(labels, own, source.fill), is_inside(others, point)
  require identical(table.axes, others + [own]),
    are_same_axes(table.axes, source.axes),
    table.is_layout_of(source)
  claim @sum_in(table.values, position_of(others, point) * own.size())
    == labels.sum(label => source.at(point.with_entry(own.name, label)))

  spec start = position_of(others, point) * own.size()
  spec named = @columns.map(column => own.labels().get(column) else "")
  spec stored = labels.filter(label => own.has(label))
  spec missing = labels.filter(label => not own.has(label))
  prove every column in @columns {
    (table.values.get(start + column) else 0)
      == source.at(point.with_entry(own.name, own.labels()[column]))
  } by {
    spec under = point.with_entry(own.name, own.labels()[column])
    totals.apart(others, [own])
    positions.same_labels_same_position(others, point, under)
    prove is_inside(table.axes, under)
    prove position_of(table.axes, under) == start + column
  }

  prove @columns.sum(column => table.values.get(start + column) else 0)
    == named.sum(label => source.at(point.with_entry(own.name, label)))
  permutation_sum(named, stored, label => source.at(point.with_entry(own.name, label)))
  permutation_size(named, stored)
  prove missing.size == labels.size - @columns.size
  prove every label in missing { source.at(point.with_entry(own.name, label)) == source.fill }
  sum_bounds(
    missing,
    label => source.at(point.with_entry(own.name, label)),
    source.fill,
    source.fill,
  )
  filter_sum(labels, label => own.has(label), label => source.at(point.with_entry(own.name, label)))
}

// It's the same axes whether one takes the named axis's place or goes last.
proof fn moved_last(axes: [Axis], name: Str, other: Axis) {
  spec others = axes.filter(axis => axis.name != name)

  require has_distinct_names(axes),
    names_axis(axes, name),
    other.name == name or not names_axis(axes, other.name)

  claim are_same_axes(others + [other], replacing(axes, name, other))

  prove has_distinct_names(others)
}
