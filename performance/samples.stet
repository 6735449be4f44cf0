// Axes and arrays of any size, for the programs in this folder.
import named_axes { Axis, NamedArray }

// An axis whose labels are "0", "1" and so on.
pub fn numbered(name: Str, size: Size) -> Axis { Axis(name, List.filled_by(size, n => "{n}")) }

pub fn filled<T: Copy + Owned>(axes: [Axis], value: T) -> NamedArray<T> {
  NamedArray(axes, List.filled(entry_count(axes), value))
}

// An array that's `first` under its first labels, and 0 elsewhere.
pub fn starting_with(axes: [Axis], first: Int) -> NamedArray<Int> {
  NamedArray(axes, List.filled_by(entry_count(axes), at => if at == 0 { first } else { 0 }))
}

fn entry_count(axes: [Axis]) -> Int {
  var count = 1
  for axis in axes { count *= axis.size() }
  count
}
