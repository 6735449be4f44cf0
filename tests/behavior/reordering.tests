import named_axes { NamedArray }
import random
import ./generators { random_array, scrambled, small_int }
import ./model { model_of }
import ./samples { bit_axes, numbered, sales }

test "reordering the axes moves the values with them" {
  turned = sales().reorder_axes(["product", "region"])
  expect turned.axes.map(axis => axis.name) == ["product", "region"]
  expect turned.values() == [1, 4, 2, 5, 3, 6]
}

test "reordering labels moves the values with them" {
  moved = sales().reorder_labels("product", ["cocoa", "tea", "coffee"])
  expect moved.axis("product").labels() == ["cocoa", "tea", "coffee"]
  expect moved.values() == [3, 1, 2, 6, 4, 5]
}

test "reordering never changes the value under any label" (seed: u64) {
  var rng = random.new(seed)
  array = random_array(edit rng, true, small_int)
  expect model_of(scrambled(edit rng, array)) == model_of(array)
}

test "a new order can't add, lose or repeat an axis" {
  expect sales().reorder_axes(["product"]) fails :missing_axis("region")
  expect sales().reorder_axes(["product", "region", "year"]) fails :unknown_axis("year")
  expect sales().reorder_axes(["product", "product"]) fails :duplicate_axis("product")
}

test "a new order can't add, lose or repeat a label" {
  expect sales().reorder_labels("region", ["south"]) fails :missing_label("region", "north")
  expect sales().reorder_labels("region", ["south", "west"]) fails :unknown_label("region", "west")
  expect sales().reorder_labels("region", ["south", "south"]) fails :duplicate_label(_, "south")
  expect sales().reorder_labels("year", []) fails :unknown_axis("year")
}

test "an empty array is reordered at once, however many labels its other axes have" {
  axes = [numbered("nothing", 0)].list() + bit_axes()
  empty = NamedArray<Int>.new(axes, [])
  expect empty.reorder_axes(axes.reversed().map(axis => axis.name)).values().is_empty()
}

test "an axis can be renamed, but not to the name of another" {
  expect sales().rename_axis("region", "area").at([("area", "south"), ("product", "tea")]) == 4
  expect sales().rename_axis("region", "region") == sales()
  expect sales().rename_axis("region", "product") fails :duplicate_axis("product")
  expect sales().rename_axis("year", "area") fails :unknown_axis("year")
}
