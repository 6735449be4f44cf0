// Picks some of an axis's labels.
part of named_axes

// The array under one label of an axis, without that axis.
pub fn NamedArray.pick(self, name: Str, label: Str) -> NamedArray<T> fails Problem {
  if not @axis(name).has(label) { fail :unknown_label(name, label) }

  // An axis with one label has no effect on where the values are.
  others = @axes.filter(axis => axis.name != name)
  picked = @rearranged([Axis(name, [label])].list() + others)
  NamedArray { axes: others, stored: picked.stored }
}

// The array with just these labels on one axis, in this order. The policy is for those that the
// axis lacks.
pub fn NamedArray.pick_labels(
  self,
  name: Str,
  labels: [Text],
  unmatched: Unmatched<T> = :refuse,
) -> NamedArray<T> fails Problem {
  (own, listed) = (@axis(name), Axis(name, labels))
  if unmatched is :refuse and listed.label_not_in(own) is some(label) {
    fail :unknown_label(name, label)
  }

  picked = if unmatched is :drop { listed.intersection(own) } else { listed }
  @rearranged(@axes.map(axis => if axis.name == name { picked } else { axis }), unmatched.filler())
}
