// Picks some of an axis's labels.
part of named_axes

// The array under one label of an axis, without that axis.
pub fn NamedArray.pick(self, name: Str, label: Str) -> NamedArray<T> fails Problem {
  claim succeeds == any own in @axes { own.name == name and own.has(label) }
  claim if succeeds {
    identical(result.axes, @axes.filter(own => own.name != name))
  }

  claim if succeeds {
    every point: Point {
      identical(result.value_at(point), @value_at(point.with_entry(name, label)))
    }
  }

  if not @axis(name).has(label) { fail :unknown_label(name, label) }

  var singles = Singles()
  singles[name] = Axis(name, [label])
  picked = @set_aside(singles)
  proof beside_one_single(@axes, singles, name)
  prove every point: Point {
    identical(picked.value_at(point), @value_at(point.with_entry(name, label)))
  } by {
    prove is_under(singles, point.with_entry(name, label))
    positions.same_labels_same_position(picked.axes, point, point.with_entry(name, label))
  }

  picked
}

// The array with just these labels on one axis, in this order. The policy is for those that the
// axis lacks.
pub fn NamedArray.pick_labels(
  self,
  name: Str,
  labels: [Text],
  unmatched: Unmatched<T> = :refuse,
) -> NamedArray<T> fails Problem {
  claim if @can_pick(name, labels, unmatched) {
    succeeds
      or (fails :too_large and any axes: List<Axis> {
        @are_picked_axes(axes, name, labels, unmatched) and count_of(axes) > max_entries
      })
  } else {
    fails
  }

  claim if succeeds { @are_picked_axes(result.axes, name, labels, unmatched) }
  claim if succeeds {
    every point: Point {
      if is_inside(result.axes, point) {
        identical(result.value_at(point), @value_at(point) else unmatched.filler())
      }
    }
  }

  (own, listed) = (@axis(name), Axis(name, labels))
  if unmatched is :refuse and listed.label_not_in(own) is some(label) {
    fail :unknown_label(name, label)
  }

  picked = if unmatched is :drop { listed.intersection(own) } else { listed }
  axes = @axes.map(axis => if axis.name == name { picked } else { axis })
  prove @are_picked_axes(axes, name, labels, unmatched)
  prove unmatched is :fill(_) or every point: Point {
    if is_inside(axes, point) { is_inside(@axes, point) }
  }

  @rearranged(axes, unmatched.filler())
}

// Whether the array has the axis, and the list has no label twice and none that's to be refused.
pub spec fn NamedArray.can_pick(self, name: Str, labels: [Text], unmatched: Unmatched<T>) -> Bool {
  are_distinct(labels) and any own in @axes {
    own.name == name and (unmatched is not :refuse or every label in labels { own.has(label) })
  }
}

// Whether these are the array's axes, with the labels that the policy calls for on the named one.
pub spec fn NamedArray.are_picked_axes(
  self,
  axes: [Axis],
  name: Str,
  labels: [Text],
  unmatched: Unmatched<T>,
) -> Bool {
  axes.size == @axes.size and every at, own in @axes {
    axes[at].name == own.name
      and axes[at].labels()
        == if own.name != name {
          own.labels()
        } else if unmatched is :drop {
          labels.filter(label => own.has(label))
        } else {
          labels
        }
  }
}
