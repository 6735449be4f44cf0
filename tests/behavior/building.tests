import named_axes { Axis, NamedArray }
import ./samples { bit_axes, numbered, sales }

test "a value is found by its labels, whichever axis is named first" {
  expect sales().at([("region", "south"), ("product", "tea")]) == 4
  expect sales().at([("product", "cocoa"), ("region", "north")]) == 3
}

test "a lookup has to give one known label for each axis" {
  north = ("region", "north")
  expect sales().at([north]) fails :missing_axis("product")
  expect sales().at([north, ("product", "rum")]) fails :unknown_label("product", "rum")
  expect sales().at([north, ("product", "tea"), ("year", "2027")]) fails :unknown_axis("year")
  expect sales().at([north, ("product", "tea"), ("region", "south")]) fails :duplicate_axis(
    "region"
  )
}

test "a label or an axis can't be there twice" {
  expect Axis("size", ["S", "M", "S"]) fails :duplicate_label("size", "S")
  expect NamedArray([numbered("x", 1), numbered("x", 1)], [7]) fails :duplicate_axis("x")
}

test "there has to be one value for each entry" {
  expect NamedArray([numbered("x", 2), numbered("y", 3)], [1, 2]) fails :wrong_value_count(6, 2)
}

test "an array with no axes has one value" {
  expect NamedArray.scalar(7).at([]) == 7
  expect NamedArray([], [7]) == NamedArray.scalar(7)
}

test "too many entries to count are refused, unless an empty axis leaves none" {
  axes = bit_axes()
  expect NamedArray<Int>.new(axes, []) fails :too_large
  expect NamedArray<Int>.new(axes + [numbered("nothing", 0)], []).values().is_empty()
}
