// Decides which groups a roll-up has, and which labels are in each.
import ./axis { Axis }
import ./matching { Unmatched }
import ./problem { Problem }

// What to do about a label of the axis that no pair puts in a group.
pub type Unpaired = refuse | drop | catch_all(Text)

// The labels of each group. Under `:fill`, those include the ones that the axis lacks.
pub fn members_by_group<T: Copy + Owned>(
  axis: Axis,
  pairs: [(Text, Text)],
  unpaired: Unpaired,
  unmatched: Unmatched<T>,
) -> Map<Text, List<Text>> fails Problem {
  groups = group_by_label(axis.name, pairs)
  var members = Map<Text, List<Text>>()
  for label, group in groups {
    if not axis.has(label) {
      if unmatched is :refuse { fail :unknown_label(axis.name, label) }
      if unmatched is :drop { continue }
    }

    members.get_or_insert(group, []).push(label)
  }

  for label in axis.labels() {
    if groups.has(label) { continue }
    match unpaired {
      :refuse => fail :unpaired_label(axis.name, label)
      :drop => {}
      :catch_all(group) => members.get_or_insert(group, []).push(label)
    }
  }

  members
}

// A repeated pair counts once. A label in two groups is refused, since it would be counted twice.
fn group_by_label(name: Str, pairs: [(Text, Text)]) -> Map<Text, Text> fails Problem {
  var groups = Map<Text, Text>()
  for (label, group) in pairs {
    if groups.get_or_insert(label, group) != group { fail :conflicting_groups(name, label) }
  }

  groups
}
