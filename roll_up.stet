// Adds up an axis's labels by group.
part of named_axes

// Replaces an axis with one whose labels are groups, and adds up the values of each group's labels.
// Each pair is a label and its group, and the groups come in the order in which they first appear.
//
// `unpaired` is for a label of the axis that has no pair, and `unmatched` is for a pair whose label
// the axis lacks. An integer sum is refused only if its answer doesn't fit.
pub fn NamedArray.roll_up<T: Amount>(
  self,
  name: Str,
  into: Str,
  pairs: [(Text, Text)],
  unpaired: Unpaired = :refuse,
  unmatched: Unmatched<T> = :refuse,
) -> NamedArray<T> fails Problem {
  spec source = @table(unmatched.filler())
  spec is_valid = (into == name or not @has_axis(into)) and any one in @axes {
    one.name == name and grouping.can_group(one, pairs, unpaired, unmatched)
  }

  claim if succeeds { is_valid }
  claim if is_valid {
    @axis(name) returns axis
      and grouping.members_by_group(axis, pairs, unpaired, unmatched) returns by_group
      and Axis(into, by_group.keys()) returns new_axis
      and if succeeds {
        identical(result.axes, replacing(@axes, name, new_axis))
          and (not T.range().is_exact() or every point: Point {
            if is_inside(result.axes, point) {
              result.table(none).at(point) == group_total(source, name, into, by_group, point)
            }
          })
      } else {
        (fails :too_large and count_of(replacing(@axes, name, new_axis)) > max_entries)
          or (fails :overflow
            and (not T.range().is_exact() or any point: Point {
              is_inside(replacing(@axes, name, new_axis), point)
                and not T.range().has(group_total(source, name, into, by_group, point))
            }))
      }
  }

  own = @axis(name)
  if into != name and @has_axis(into) { fail :duplicate_axis(into) }

  members = grouping.members_by_group(own, pairs, unpaired, unmatched)
  grouped = Axis(into, members.keys())
  axes = @axes.map(axis => if axis.name == name { grouped } else { axis })

  // With no entries, the other axes could still have too many combinations to go through.
  if entry_count(axes) == 0 { return NamedArray(axes, []) }

  others = @axes.filter(axis => axis.name != name)
  proof moved_last(@axes, name, own)
  proof moved_last(@axes, name, grouped)
  prove are_same_axes(others + [own], @axes)
  proof positions.same_axes_same_count(others + [own], @axes)
  proof positions.same_axes_same_count(others + [grouped], axes)
  prove every point: Point {
    is_inside(others + [grouped], point) == is_inside(axes, point)
  }

  @group_sums(others, own, grouped, members, unmatched.filler()).rearranged(axes)
}

// The sum of each group, with the new axis last.
fn NamedArray.group_sums<T: Amount>(
  self,
  others: [Axis],
  own: Axis,
  grouped: Axis,
  members: Map<Text, List<Text>>,
  fill: T?,
) -> NamedArray<T> fails Problem {
  spec source = @table(fill)
  spec axes = others + [grouped]
  proved require are_same_axes(others + [own], @axes), has_distinct_names(axes)
  proved require 0 < count_of(axes) <= max_entries
  proved require every group in grouped.labels() {
    members.get(group) is some(labels)
      and (fill is not none or every label in labels { own.has(label) })
  }

  claim if fails {
    fails :overflow
      and (not T.range().is_exact() or any point: Point {
        is_inside(axes, point)
          and not T.range().has(group_total(source, own.name, grouped.name, members, point))
      })
  }

  claim if succeeds { identical(result.axes, axes) }
  claim if succeeds and T.range().is_exact() {
    every point: Point {
      if is_inside(axes, point) {
        result.table(none).at(point) == group_total(source, own.name, grouped.name, members, point)
      }
    }
  }

  // With the axis last, all the terms of a sum are in one row.
  proof positions.same_axes_same_count(others + [own], @axes)
  table = @rearranged(others + [own])
  groups = grouped.labels().map(group => Group(members[group], own, fill))
  proof if T.range().is_exact() {
    same_values_same_table(table, self, fill)
    groups_give_totals(groups, members, source, table.table(none), others, own, grouped)
  }

  prove count_of(axes) == count_of(others) * groups.size and count_of(others) <= max_entries
  sums = sums_by_row(groups, table.values(), entry_count(others), own.size())
  NamedArray { axes: others + [grouped], stored: Frozen.of(sums) }
}

// The sum of each group in each row of a table.
fn sums_by_row<T: Amount>(groups: [Group<T>], values: [T], rows: Size, width: Size) -> List<T>
    fails Problem {
  spec wholes = values.map(value => value.whole())
  claim if fails { fails :overflow }
  claim if fails and T.range().is_exact() {
    not sums_fit(groups, wholes, width, rows * groups.size)
  }

  claim if succeeds {
    result.size == rows * groups.size and are_sums(result, groups, wholes, width)
  }

  var sums = List<T>()
  sums.reserve(rows * groups.size)
  for row in 0..rows {
    invariant sums.size == row * groups.size and are_sums(sums, groups, wholes, width)

    for column, group in groups {
      invariant sums.size == row * groups.size + column and are_sums(sums, groups, wholes, width)

      proof positions.row_and_column(row, column, groups.size)
      sums.push(group.total_from(values, row * width) else fail :overflow)
    }
  }

  sums
}

// The terms of a group's sums. `columns` are the positions of its labels on the axis, and `fills`
// stand for the labels that the axis lacks.
type Group<T: Amount> { columns: List<Size>, fills: List<T> }

fn Group.new(labels: [Text], axis: Axis, fill: T?) -> Group<T> {
  claim result.is_for(labels, axis, if fill is some(value) { value.whole() } else { 0 })

  // The labels are sorted, so the order that they came in can't change a sum of floats.
  stored = labels.filter(label => axis.has(label)).sorted()
  columns = stored.map(label => axis.position(label) else panic("the axis has the label"))
  prove are_columns_of(columns, labels, axis) by {
    prove columns.map(column => axis.labels().get(column) else "") == stored
  }

  if stored.size == labels.size { return Group { columns, fills: [] } }

  value = fill else panic("a label is only ever missing if there's a value to fill it with")
  fills = List.filled(labels.size - stored.size, value)
  Group { columns, fills: condensed(fills) }
}

// The group's sum in the row that begins at `start`, or none if it doesn't fit.
fn Group.total_from(self, values: [T], start: Int) -> T? {
  claim numbers.is_exactly(result, @sum_in(values.map(value => value.whole()), start))

  var terms = List<T>()
  terms.reserve(@fills.size + @columns.size)
  terms.extend(@fills)
  for column in @columns { terms.push(values[start + column]) }

  total(terms)
}

// Fewer terms with the same sum. A group has the same fills in every row, and adding them all up
// each time would take the missing labels times the rows.
//
// A sum that doesn't fit may yet be brought back by the stored values, so it's split into parts
// that do. Those are large, so if they far outnumber the stored values, the first row is refused.
fn condensed<T: Amount>(terms: [T]) -> List<T> {
  claim if T.range().is_exact() {
    result.sum(term => term.whole()) == terms.sum(term => term.whole())
  }

  if total(terms) is some(sum) { return [sum] }

  var parts = List<T>(), sum = T.zero()
  for done, term in terms {
    invariant if T.range().is_exact() {
      parts.sum(one => one.whole()) + sum.whole() == terms[..done].sum(one => one.whole())
    }

    sum = sum.plus(term) else {
      parts.push(sum)
      term
    }
  }

  parts + [sum]
}

// Some axes, with another in the place of the named one.
pub spec fn replacing(axes: [Axis], name: Str, other: Axis) -> [Axis] {
  axes.map(axis => if axis.name == name { other } else { axis })
}

// The sum of a table's values over the labels of the group that a point gives the new axis.
internal spec fn group_total(
  table: Table,
  name: Str,
  into: Str,
  members: Map<Text, List<Text>>,
  point: Point,
) -> Int {
  group = point.get(into) else return 0
  labels = members.get(group) else return 0
  labels.sum(label => table.at(point.with_entry(name, label)))
}
