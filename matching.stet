// Decides which axes and labels a result has.
import ./axis { Axis }
import ./problem { Problem }

// What to do about a label that one array has on an axis, and another lacks on the axis of that
// name.
pub type Unmatched<T: Copy + Owned> = refuse | drop | fill(T)

pub fn Unmatched.filler(self) -> T? {
  if self is :fill(value) { value } else { none }
}

// Joins the axes of all the operands into one for each name. Names and labels stay in the order in
// which they first appear.
pub fn join_axes<T: Copy + Owned>(axes: [Axis], unmatched: Unmatched<T>) -> List<Axis>
    fails Problem {
  var joined = List<Axis>()
  for axis in axes {
    if joined.find_where(known => known.name == axis.name) is some(at) {
      joined[at] = join_labels(joined[at], axis, unmatched)
    } else {
      joined.push(axis)
    }
  }

  joined
}

fn join_labels<T: Copy + Owned>(first: Axis, second: Axis, unmatched: Unmatched<T>) -> Axis
    fails Problem {
  if first.labels() == second.labels() { return first }

  match unmatched {
    :refuse => {
      stray = first.label_not_in(second) else second.label_not_in(first)
      if stray is some(label) { fail :unmatched_label(first.name, label) }
      first
    }
    :drop => first.intersection(second)
    :fill(_) => first.union(second)
  }
}
