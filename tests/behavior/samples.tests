// Small arrays that the examples share.
import named_axes { Axis, NamedArray }

pub type Usd = Decimal(2)

pub fn vector<T: Copy + Owned>(name: Str, labels: [Text], values: [T]) -> NamedArray<T> {
  NamedArray([Axis(name, labels)], values)
}

// An axis whose labels are "0", "1" and so on.
pub fn numbered(name: Str, size: Size) -> Axis { Axis(name, List.filled_by(size, n => "{n}")) }

// Seventy axes of two labels each, which have more combinations than an Int can count.
pub fn bit_axes() -> List<Axis> { List.filled_by(70, n => numbered("bit {n}", 2)) }

pub fn ones(axes: [Axis]) -> NamedArray<Int> {
  var count = 1
  for axis in axes { count *= axis.size() }
  NamedArray(axes, List.filled(count, 1))
}

pub fn sales() -> NamedArray<Int> {
  axes = [Axis("region", ["north", "south"]), Axis("product", ["tea", "coffee", "cocoa"])]
  NamedArray(axes, [1, 2, 3, 4, 5, 6])
}

pub fn takings() -> NamedArray<Usd> {
  axes = [Axis("store", ["leeds", "bath", "york"]), Axis("product", ["tea", "rum"])]
  NamedArray(axes, [3.75, 3.00, 0.00, 9.00, 4.00, 0.00])
}

// Takings by product, for some other stores or groups of them.
pub fn by_product(name: Str, labels: [Text], values: [Usd]) -> NamedArray<Usd> {
  NamedArray([Axis(name, labels), Axis("product", ["tea", "rum"])], values)
}
