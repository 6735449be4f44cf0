// Adds up an axis's labels by group.
part of named_axes

// Replaces an axis with one whose labels are groups, and adds up the values of each group's labels.
// Each pair is a label and its group, and the groups come in the order in which they first appear.
//
// `unpaired` is for a label of the axis that has no pair, and `unmatched` is for a pair whose label
// the axis lacks. An integer sum is refused only if its answer doesn't fit.
pub fn NamedArray.roll_up<T: Amount>(
  self,
  name: Str,
  into: Str,
  pairs: [(Text, Text)],
  unpaired: Unpaired = :refuse,
  unmatched: Unmatched<T> = :refuse,
) -> NamedArray<T> fails Problem {
  own = @axis(name)
  if into != name and @has_axis(into) { fail :duplicate_axis(into) }

  members = grouping.members_by_group(own, pairs, unpaired, unmatched)
  grouped = Axis(into, members.keys())
  axes = @axes.map(axis => if axis.name == name { grouped } else { axis })

  // With no entries, the other axes could still have too many combinations to go through.
  if entry_count(axes) == 0 { return NamedArray(axes, []) }

  // With the axis last, all the terms of a sum are in one row.
  others = @axes.filter(axis => axis.name != name)
  table = @rearranged(others + [own])
  groups = grouped.labels().map(group => Group(members[group], own, unmatched.filler()))
  sums = tabulate(entry_count(others), groups.size, (row, at) => {
    groups[at].total_in(table.values().chunk(row, own.size())) else fail Problem.overflow
  })

  NamedArray(others + [grouped], sums).rearranged(axes)
}

// The terms of a group's sums. `columns` are the positions of its labels on the axis, and `fills`
// stand for the labels that the axis lacks.
type Group<T: Amount> { columns: List<Size>, fills: List<T> }

fn Group.new(labels: [Text], axis: Axis, fill: T?) -> Group<T> {
  // The labels are sorted, so the order that they came in can't change a sum of floats.
  columns = labels.sorted().filter_map(label => axis.position(label))
  if columns.size == labels.size { return Group { columns, fills: [] } }

  value = fill else panic("a label is only ever missing if there's a value to fill it with")
  Group { columns, fills: condensed(List.filled(labels.size - columns.size, value)) }
}

// The group's sum in a row that has a value for each label, or none if it doesn't fit.
fn Group.total_in(self, row: [T]) -> T? {
  var terms = List<T>()
  terms.reserve(@fills.size + @columns.size)
  terms.extend(@fills)
  for column in @columns { terms.push(row[column]) }
  total(terms)
}

// Fewer terms with the same sum. A group has the same fills in every row, and adding them all up
// each time would take the missing labels times the rows.
//
// A sum that doesn't fit may yet be brought back by the stored values, so it's split into parts
// that do. Those are large, so if they far outnumber the stored values, the first row is refused.
fn condensed<T: Amount>(terms: [T]) -> List<T> {
  if total(terms) is some(sum) { return [sum] }

  var parts = List<T>(), sum = T.zero()
  for term in terms {
    sum = sum.plus(term) else {
      parts.push(sum)
      term
    }
  }

  parts + [sum]
}
