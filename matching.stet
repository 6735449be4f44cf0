// Decides which axes and labels a result has.
import ./axis { Axis, are_places, has_distinct_names, names_axis, names_within, places_of }
import ./problem { Problem }

// What to do about a label that one array has on an axis, and another lacks on the axis of that
// name.
pub type Unmatched<T: Copy + Owned> = refuse | drop | fill(T)

internal fn Unmatched.filler(self) -> T? {
  claim if self is :fill(value) { identical(result, some(value)) } else { result is none }

  if self is :fill(value) { value } else { none }
}

// Joins the axes of all the operands into one for each name. Names and labels stay in the order in
// which they first appear.
pub fn join_axes<T: Copy + Owned>(axes: [Axis], unmatched: Unmatched<T>) -> List<Axis>
    fails Problem {
  claim fails == (unmatched is :refuse and not labels_agree(axes))
  claim if succeeds { is_join(result, axes, unmatched is :fill(_)) }

  if unmatched is :fill(_) {
    return axes.group_by(axis => axis.name).map((_, same) => same[0].union(same[1..]))
  }

  var joined = List<Axis>(), places = Map<Text, Size>()
  for done, axis in axes {
    invariant are_places(places, joined)
    invariant is_join(joined, axes[..done], false)
    invariant if unmatched is :refuse { labels_agree(axes[..done]) }

    if places.get(axis.name) is some(at) {
      joined[at] = shared_labels(joined[at], axis, is_dropped: unmatched is :drop)
    } else {
      places[axis.name] = joined.size
      joined.push(axis)
    }
  }

  joined
}

// The labels that two axes both have. Any other is refused, unless it's to be dropped.
fn shared_labels(first: Axis, second: Axis, is_dropped: Bool) -> Axis fails Problem {
  claim fails == (not is_dropped and not same_labels(first, second))
  claim if succeeds { result.name == first.name }
  claim if succeeds {
    every label: Text {
      result.has(label) == (first.has(label) and second.has(label))
    }
  }

  if first.labels() == second.labels() { return first }
  if is_dropped { return first.intersection(second) }

  stray = first.label_not_in(second) else second.label_not_in(first)
  if stray is some(label) { fail :unmatched_label(first.name, label) }
  first
}

// Takes some axes that were joined under `:fill` back to the labels that `:drop` would leave.
pub fn common_labels(joined: [Axis], axes: [Axis]) -> List<Axis> {
  proved require has_distinct_names(joined)
  proved require every one in joined {
    names_axis(axes, one.name) and has_joined_labels(one, axes, true)
  }

  claim result.size == joined.size and every at, one in result {
    one.is_within(joined[at]) and has_joined_labels(one, axes, false)
  }

  places = places_of(joined)
  var common = copy joined
  for done, axis in axes {
    invariant common.size == joined.size and every at, one in common {
      one.name == joined[at].name and every label: Text {
        one.has(label)
          == (joined[at].has(label) and every other in axes[..done] {
            if other.name == one.name { other.has(label) }
          })
      }
    }

    at = places.get(axis.name) else continue
    proof if axis.size() >= joined[at].size() { axis.same_size_same_labels(joined[at]) }
    if axis.size() < joined[at].size() { common[at] = common[at].intersection(axis) }
  }

  common
}

pub spec fn same_labels(a: Axis, b: Axis) -> Bool {
  every label: Text { a.has(label) == b.has(label) }
}

// Whether no label is unmatched.
pub spec fn labels_agree(axes: [Axis]) -> Bool {
  every a in axes {
    every b in axes {
      if a.name == b.name { same_labels(a, b) }
    }
  }
}

// Whether `joined` has one axis for each name in `axes`, with the labels that it should.
pub spec fn is_join(joined: [Axis], axes: [Axis], is_filled: Bool) -> Bool {
  has_distinct_names(joined)
    and names_within(axes, joined)
    and names_within(joined, axes)
    and every one in joined { has_joined_labels(one, axes, is_filled) }
}

// A joined axis has the labels that any axis of its name has if they're filled, and otherwise those
// that they all have.
pub spec fn has_joined_labels(joined: Axis, axes: [Axis], is_filled: Bool) -> Bool {
  every label: Text {
    joined.has(label)
      == if is_filled {
        any axis in axes { axis.name == joined.name and axis.has(label) }
      } else {
        every axis in axes {
          if axis.name == joined.name { axis.has(label) }
        }
      }
  }
}
