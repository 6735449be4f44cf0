// Why a group's columns and fills give its true total.
part of named_axes

// Whether a group has a column for each of these labels that the axis has, and a fill for each
// other.
spec fn Group.is_for(self, labels: [Text], axis: Axis, fill: Int) -> Bool {
  are_columns_of(@columns, labels, axis)
    and (not T.range().is_exact()
      or @fills.sum(term => term.whole()) == fill * (labels.size - @columns.size))
}

spec fn are_columns_of(columns: [Size], labels: [Text], axis: Axis) -> Bool {
  opaque

  (every column in columns { column < axis.size() })
    and is_permutation(
      columns.map(column => axis.labels().get(column) else ""),
      labels.filter(label => axis.has(label)),
    )
}

spec fn Group.sum_in(self, values: [Int], start: Int) -> Int {
  @fills.sum(term => term.whole()) + @columns.sum(column => values.get(start + column) else 0)
}

// The sum at a position of a table that has a column for each group.
spec fn sum_at<T: Amount>(groups: [Group<T>], values: [Int], width: Int, at: Int) -> Int {
  opaque

  if groups.size == 0 or at < 0 { return 0 }
  groups[at % groups.size].sum_in(values, at / groups.size * width)
}

spec fn are_sums<T: Amount>(sums: [T], groups: [Group<T>], values: [Int], width: Int) -> Bool {
  not T.range().is_exact()
    or every at, sum in sums { sum.whole() == sum_at(groups, values, width, at) }
}

spec fn sums_fit<T: Amount>(groups: [Group<T>], values: [Int], width: Int, count: Int) -> Bool {
  every at in 0..count { T.range().has(sum_at(groups, values, width, at)) }
}

// With the old axis last in `table`, the groups' sums are the totals of `source` in row-major
// order.
proof fn groups_give_totals<T: Amount>(
  groups: [Group<T>],
  members: Map<Text, List<Text>>,
  source: Table,
  table: Table,
  others: [Axis],
  own: Axis,
  grouped: Axis,
) {
  spec axes = others + [grouped]

  require T.range().is_exact(), has_distinct_names(axes), groups.size == grouped.size()
  require identical(table.axes, others + [own]),
    are_same_axes(table.axes, source.axes),
    table.is_layout_of(source)
  require every at, group in grouped.labels() {
    members.get(group) is some(labels) and groups[at].is_for(labels, own, source.fill)
  }

  claim every point: Point {
    if is_inside(axes, point) {
      sum_at(groups, table.values, own.size(), position_of(axes, point))
        == group_total(source, own.name, grouped.name, members, point)
    }
  }

  claim sums_fit(groups, table.values, own.size(), count_of(axes)) or any point: Point {
    is_inside(axes, point)
      and not T.range().has(group_total(source, own.name, grouped.name, members, point))
  }

  prove every point: Point {
    if is_inside(axes, point) {
      sum_at(groups, table.values, own.size(), position_of(axes, point))
        == group_total(source, own.name, grouped.name, members, point)
    }
  } by {
    spec at = index_on(grouped, point)
    groups[at].has_total(members[grouped.labels()[at]], source, table, others, own, point)
  }

  // Each sum is the entry at some point, so one that doesn't fit is a total that doesn't.
  prove every at in 0..count_of(axes) {
    is_inside(axes, point_at(axes, at))
      and sum_at(groups, table.values, own.size(), at)
        == group_total(source, own.name, grouped.name, members, point_at(axes, at))
  } by {
    positions.point_at_is_there(axes, at)
  }
}

proof fn Group.has_total(
  self,
  labels: [Text],
  source: Table,
  table: Table,
  others: [Axis],
  own: Axis,
  point: Point,
) {
  require T.range().is_exact(), @is_for(labels, own, source.fill), is_inside(others, point)
  require identical(table.axes, others + [own]),
    are_same_axes(table.axes, source.axes),
    table.is_layout_of(source)
  claim @sum_in(table.values, position_of(others, point) * own.size())
    == labels.sum(label => source.at(point.with_entry(own.name, label)))

  spec start = position_of(others, point) * own.size()
  spec named = @columns.map(column => own.labels().get(column) else "")
  spec stored = labels.filter(label => own.has(label))
  spec missing = labels.filter(label => not own.has(label))
  prove every column in @columns {
    (table.values.get(start + column) else 0)
      == source.at(point.with_entry(own.name, own.labels()[column]))
  } by {
    spec under = point.with_entry(own.name, own.labels()[column])
    true_totals.apart(others, [own])
    positions.same_labels_same_position(others, point, under)
    prove is_inside(table.axes, under)
    prove position_of(table.axes, under) == start + column
  }

  prove @columns.sum(column => table.values.get(start + column) else 0)
    == named.sum(label => source.at(point.with_entry(own.name, label)))
  permutation_sum(named, stored, label => source.at(point.with_entry(own.name, label)))
  permutation_size(named, stored)
  prove missing.size == labels.size - @columns.size
  prove every label in missing { source.at(point.with_entry(own.name, label)) == source.fill }
  sum_bounds(
    missing,
    label => source.at(point.with_entry(own.name, label)),
    source.fill,
    source.fill,
  )
  filter_sum(labels, label => own.has(label), label => source.at(point.with_entry(own.name, label)))
}

// It's the same axes whether one takes the named axis's place or goes last.
proof fn moved_last(axes: [Axis], name: Str, other: Axis) {
  spec others = axes.filter(axis => axis.name != name)

  require has_distinct_names(axes),
    names_axis(axes, name),
    other.name == name or not names_axis(axes, other.name)

  claim are_same_axes(others + [other], replacing(axes, name, other))

  prove has_distinct_names(others)
}
