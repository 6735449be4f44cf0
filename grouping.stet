// Decides which groups a roll-up has, and which labels are in each.
import ./axis { Axis, are_distinct }
import ./matching { Unmatched }
import ./problem { Problem }

// What to do about a label of the axis that no pair puts in a group.
pub type Unpaired = refuse | drop | catch_all(Text)

// The labels of each group. Under `:fill`, those include the ones that the axis lacks.
pub fn members_by_group<T: Copy + Owned>(
  axis: Axis,
  pairs: [(Text, Text)],
  unpaired: Unpaired,
  unmatched: Unmatched<T>,
) -> Map<Text, List<Text>> fails Problem {
  claim succeeds == can_group(axis, pairs, unpaired, unmatched)
  claim if succeeds {
    every group: Text {
      every label: Text {
        has_member(result, group, label) == belongs(label, group, axis, pairs, unpaired, unmatched)
      }
    }
  }

  // No group is empty, and no label is counted twice, or is lost unless that was chosen.
  claim if succeeds { are_lists_of_labels(result) }
  claim if succeeds {
    every group, labels in result {
      every other, others in result {
        group == other or every label in labels { not others.has(label) }
      }
    }
  }

  claim if succeeds and unpaired is not :drop {
    every label in axis.labels() {
      any group: Text { has_member(result, group, label) }
    }
  }

  groups = group_by_label(axis.name, pairs)
  var members = Map<Text, List<Text>>()
  for label, group in groups {
    invariant are_lists_of_labels(members)
    invariant every one: Text {
      every member: Text {
        has_member(members, one, member)
          == (groups.get(member) == one
            and not _rest.has(member)
            and (axis.has(member) or unmatched is :fill(_)))
      }
    }

    invariant unmatched is not :refuse
      or every member, _ in groups { _rest.has(member) or axis.has(member) }

    if not axis.has(label) {
      if unmatched is :refuse { fail :unknown_label(axis.name, label) }
      if unmatched is :drop { continue }
    }

    members.get_or_insert(group, []).push(label)
  }

  spec paired = members
  for done, label in axis.labels() {
    invariant are_lists_of_labels(members)
    invariant every one: Text {
      every member: Text {
        has_member(members, one, member)
          == (has_member(paired, one, member)
            or (not groups.has(member)
              and axis.labels()[..done].has(member)
              and unpaired is :catch_all(all)
              and all == one))
      }
    }

    invariant unpaired is not :refuse
      or every member in axis.labels()[..done] { groups.has(member) }

    if groups.has(label) { continue }
    match unpaired {
      :refuse => fail :unpaired_label(axis.name, label)
      :drop => {}
      :catch_all(group) => members.get_or_insert(group, []).push(label)
    }
  }

  prove every label in axis.labels() {
    if groups.get(label) is some(group) {
      has_member(members, group, label)
    } else {
      unpaired is not :catch_all(group) or has_member(members, group, label)
    }
  }

  members
}

// A repeated pair counts once. A label in two groups is refused, since it would be counted twice.
fn group_by_label(name: Str, pairs: [(Text, Text)]) -> Map<Text, Text> fails Problem {
  claim succeeds == pairs_agree(pairs)
  claim if succeeds { has_just(result, pairs) }

  var groups = Map<Text, Text>()
  for done, (label, group) in pairs {
    invariant has_just(groups, pairs[..done])

    if groups.get_or_insert(label, group) != group { fail :conflicting_groups(name, label) }
  }

  groups
}

// Whether no label has two groups, and no label or pair is to be refused.
pub spec fn can_group<T: Copy + Owned>(
  axis: Axis,
  pairs: [(Text, Text)],
  unpaired: Unpaired,
  unmatched: Unmatched<T>,
) -> Bool {
  pairs_agree(pairs)
    and (unmatched is not :refuse or every pair in pairs { axis.has(pair.0) })
    and (unpaired is not :refuse or every label in axis.labels() { is_paired(label, pairs) })
}

// Whether a label's values, or the fills that stand for them, are terms of a group's sums.
pub spec fn belongs<T: Copy + Owned>(
  label: Str,
  group: Str,
  axis: Axis,
  pairs: [(Text, Text)],
  unpaired: Unpaired,
  unmatched: Unmatched<T>,
) -> Bool {
  if is_paired(label, pairs) {
    (axis.has(label) or unmatched is :fill(_))
      and any pair in pairs { pair.0 == label and pair.1 == group }
  } else {
    axis.has(label) and unpaired is :catch_all(name) and name == group
  }
}

spec fn is_paired(label: Str, pairs: [(Text, Text)]) -> Bool {
  any pair in pairs { pair.0 == label }
}

spec fn pairs_agree(pairs: [(Text, Text)]) -> Bool {
  every a in pairs {
    every b in pairs {
      if a.0 == b.0 { a.1 == b.1 }
    }
  }
}

spec fn has_just(groups: Map<Text, Text>, pairs: [(Text, Text)]) -> Bool {
  (every pair in pairs { groups.get(pair.0) == pair.1 }) and every label, group in groups {
    any pair in pairs { pair.0 == label and pair.1 == group }
  }
}

spec fn has_member(members: Map<Text, List<Text>>, group: Str, label: Str) -> Bool {
  members.get(group) is some(labels) and labels.has(label)
}

spec fn are_lists_of_labels(members: Map<Text, List<Text>>) -> Bool {
  every _, labels in members { labels.size > 0 and are_distinct(labels) }
}
