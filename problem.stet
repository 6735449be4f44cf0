// Why an operation was refused. An entry is given as an axis name and a label for each axis.

pub type Problem =
  | duplicate_axis(Text)
  | duplicate_label(axis: Text, label: Text)
  | unknown_axis(Text)
  | missing_axis(Text)
  | unknown_label(axis: Text, label: Text)
  | missing_label(axis: Text, label: Text)
  | unmatched_label(axis: Text, label: Text)
  | wrong_value_count(expected: Int, given: Int)
  | too_large
  | overflow
  | division_by_zero
  | no_arrays
  | invalid_order
  | wrong_label_count(row: Int, expected: Int, given: Int)
  | duplicate_entry(List<(Text, Text)>)
  | missing_entry(List<(Text, Text)>)
  | unpaired_label(axis: Text, label: Text)
  | conflicting_groups(axis: Text, label: Text)
  | empty_axis(Text)

Problem is Shown {
  fn text(self) -> Text {
    match self {
      :duplicate_axis(axis) => "the axis '{axis}' is named twice"
      :duplicate_label(axis, label) => "the axis '{axis}' has the label '{label}' twice"
      :unknown_axis(axis) => "there's no axis named '{axis}'"
      :missing_axis(axis) => "the axis '{axis}' was left out"
      :unknown_label(axis, label) => "the axis '{axis}' has no label '{label}'"
      :missing_label(axis, label) => "the label '{label}' of the axis '{axis}' was left out"
      :unmatched_label(axis, label) =>
        "only some arrays have the label '{label}' on the axis '{axis}'"
      :wrong_value_count(expected, given) => "the axes call for {expected} values, not {given}"
      :too_large => "the array would have more entries than a list can hold"
      :overflow => "a value of the result doesn't fit its number type"
      :division_by_zero => "a value was divided by zero"
      :no_arrays => "a product needs at least one array"
      :invalid_order => "the order has to use each array and each partial product exactly once"
      :wrong_label_count(row, expected, given) =>
        "the row at index {row} has {given.with_noun("label", "labels")}, not {expected}"
      :duplicate_entry(labels) => "there's more than one row for {entry_text(labels)}"
      :missing_entry(labels) => "there's no row for {entry_text(labels)}"
      :unpaired_label(axis, label) => "the label '{label}' of the axis '{axis}' has no group"
      :conflicting_groups(axis, label) =>
        "the label '{label}' of the axis '{axis}' is paired with two different groups"
      :empty_axis(axis) => "the axis '{axis}' has no labels, so it has no largest or smallest"
    }
  }
}

fn entry_text(labels: [(Text, Text)]) -> Text {
  if labels.is_empty() { return "the only entry" }
  labels.map(((axis, label)) => "{axis} '{label}'").join(", ")
}
