// Small arrays that the examples share.
import named_axes { Axis, NamedArray }

pub fn vector<T: Copy + Owned>(name: Str, labels: [Text], values: [T]) -> NamedArray<T> {
  NamedArray([Axis(name, labels)], values)
}

// An axis whose labels are "0", "1" and so on.
pub fn numbered(name: Str, size: Size) -> Axis { Axis(name, List.filled_by(size, n => "{n}")) }

pub fn sales() -> NamedArray<Int> {
  axes = [Axis("region", ["north", "south"]), Axis("product", ["tea", "coffee", "cocoa"])]
  NamedArray(axes, [1, 2, 3, 4, 5, 6])
}
