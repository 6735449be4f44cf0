// An axis with a single label has no effect on where values are stored. A product of many arrays
// may have thousands, so it sets them aside. Otherwise each partial product would carry along all
// those of its arrays, and the time would go by the square of their number.
part of named_axes

// Some axes that have one label each, by name.
type Singles = Map<Text, Axis>

fn singles_among(axes: [Axis]) -> Singles {
  Map.of(axes.filter(axis => axis.size() == 1), axis => (axis.name, axis))
}

// Those of the matched axes whose one label no array lacks. An array that lacks one has no entries,
// and would have to be filled out along all of its axes.
fn common_singles(matched: [Axis], own_axes: [Axis]) -> Singles {
  var singles = singles_among(matched)
  for own in own_axes {
    if singles.get(own.name) is some(single) and single.label_not_in(own) is not none {
      singles.swap_remove(own.name)
    }
  }

  singles
}

fn without_singles(axes: [Axis], singles: Singles) -> List<Axis> {
  axes.filter(axis => not singles.has(axis.name))
}

// The array under the single labels, without their axes.
fn NamedArray.under(self, singles: Singles) -> NamedArray<T> fails Problem {
  @rearranged(@axes.map(own => singles.get(own.name) else own)).set_aside(singles)
}

// The same values, without some axes that have one label.
fn NamedArray.set_aside(self, singles: Singles) -> NamedArray<T> {
  NamedArray { axes: without_singles(@axes, singles), stored: @stored }
}

// The same values, with the axes that were set aside.
fn NamedArray.put_back(self, axes: [Axis]) -> NamedArray<T> { NamedArray { axes, stored: @stored } }

// The same axes with more labels, which have zeros under them.
fn NamedArray.filled_out<T: Amount>(self, axes: [Axis]) -> NamedArray<T> fails Problem {
  if have_same_sizes(axes, @axes) { return self }

  singles = singles_among(axes)
  @set_aside(singles).rearranged(without_singles(axes, singles), T.zero()).put_back(axes)
}
