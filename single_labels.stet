// An axis with a single label has no effect on where values are stored, so it can be set aside and
// put back without moving any.
part of named_axes

// Some axes that have one label each, by name.
type Singles = Map<Text, Axis>

fn singles_among(axes: [Axis]) -> Singles {
  claim are_singles_of(result, axes)

  Map.of(axes.filter(axis => axis.size() == 1), axis => (axis.name, axis))
}

// Those of the matched axes whose one label no array lacks. An array that lacks one has no entries,
// and would have to be filled out along all of its axes.
fn common_singles(matched: [Axis], own_axes: [Axis]) -> Singles {
  claim are_singles_of(result, matched) and have_singles(own_axes, result)

  var singles = singles_among(matched)
  for done, own in own_axes {
    invariant are_singles_of(singles, matched) and have_singles(own_axes[..done], singles)

    if singles.get(own.name) is some(single) and single.label_not_in(own) is not none {
      singles.swap_remove(own.name)
    }
  }

  singles
}

fn without_singles(axes: [Axis], singles: Singles) -> List<Axis> {
  claim identical(result, beside_singles(axes, singles))

  axes.filter(axis => not singles.has(axis.name))
}

// The array under the single labels, without their axes. Its values are only copied if it has other
// labels on those axes too.
fn NamedArray.set_aside(self, singles: Singles) -> NamedArray<T> {
  proved require have_singles(@axes, singles)
  proved require every _, single in singles { single.size() == 1 }
  claim identical(result.axes, beside_singles(@axes, singles))
  claim every point: Point {
    if is_under(singles, point) {
      is_inside(result.axes, point) == is_inside(@axes, point)
        and identical(result.value_at(point), @value_at(point))
    }
  }

  var picked = List<Axis>(), rest = List<Axis>(), has_other_labels = false
  picked.reserve(@axes.size)
  for done, own in @axes {
    invariant identical(picked, singles_for(@axes[..done], singles))
    invariant identical(rest, beside_singles(@axes[..done], singles))
    invariant has_other_labels or can_set_aside(@axes[..done], singles)

    if singles.get(own.name) is some(single) {
      picked.push(single)
      if own.size() != 1 { has_other_labels = true }
    } else {
      rest.push(own)
    }
  }

  proof singles_go_first(@axes, singles)
  if not has_other_labels {
    proof singles_take_no_room(@axes, singles)
    return NamedArray { axes: rest, stored: @stored }
  }

  // So the panic can't be reached.
  prove count_of(picked + rest) <= max_entries

  // The singles go first, since a last axis with one label would need an offset for every entry.
  moved = @rearranged(picked + rest) catch _ { panic("fewer labels make no more entries") }
  NamedArray { axes: rest, stored: moved.stored }
}

// The same values, with the axes that were set aside.
fn NamedArray.put_back(self, axes: [Axis], singles: Singles) -> NamedArray<T> {
  proved require has_distinct_names(axes), can_set_aside(axes, singles)
  proved require identical(@axes, beside_singles(axes, singles))
  claim identical(result.axes, axes)
  claim every point: Point {
    if is_inside(axes, point) { identical(result.value_at(point), @value_at(point)) }
  }

  proof singles_take_no_room(axes, singles)
  NamedArray { axes, stored: @stored }
}
