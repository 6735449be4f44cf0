// Numeric arrays whose arithmetic lines up axes by name and entries by label.

pub module

part arithmetic, printing, products, sums

import big { Integer }
import unicode { Align }
import ./axis
import ./layout { Lookup, Point, check_distinct, entry_count, find_axis, names_of, tabulate }
import ./matching { join_axes }
import ./matrices
import ./network { Network }
import ./numbers
import ./planner
import ./problem

// A name, and some different labels in order, as in `Axis("region", ["north", "south"])`.
pub type Axis = axis.Axis

// What to do about a label that one array has on an axis, and another lacks on the axis of that
// name. `:refuse` fails, `:drop` leaves the label out of the result, and `:fill(value)` keeps it
// and uses that value for each entry that an array lacks.
pub type Unmatched<T: Copy + Owned> = matching.Unmatched<T>

// Why an operation was refused.
pub type Problem = problem.Problem

// A number that can be added and subtracted: any integer, float or Decimal, or a `big.Integer`.
pub trait Amount = numbers.Amount

// An Amount that can be multiplied by another of its type, which a Decimal can't.
pub trait Factor = numbers.Factor

// An Amount that can be divided by another of its type, which a Decimal can't.
pub trait Divisible = numbers.Divisible

// A value for each combination of its axes' labels. An array never changes, and copies of it share
// its values.
pub type NamedArray<T: Copy + Owned> { pub readonly axes: List<Axis>, stored: Frozen<List<T>> }

// Two arrays are `==` only if their axes and labels are in the same order too.
pub NamedArray is Equal

// Makes an array from its values in row-major order, where the last axis changes fastest.
pub fn NamedArray.new(take axes: List<Axis>, take values: List<T>) -> NamedArray<T> fails Problem {
  check_distinct(names_of(axes))
  count = entry_count(axes)
  if values.size != count { fail :wrong_value_count(count, values.size) }
  NamedArray { axes, stored: Frozen.of(values) }
}

// Makes an array with no axes, whose one value is spread along every axis of any that it meets.
pub fn NamedArray.scalar(take value: T) -> NamedArray<T> {
  NamedArray { axes: [], stored: Frozen.of([value].list()) }
}

// The values in row-major order.
pub fn NamedArray.values(self) -> [T] { @stored.value }

// The value under one label of each axis. Each pair is an axis name and a label, in any order.
pub fn NamedArray.at(self, labels: [(Str, Str)]) -> T fails Problem {
  var point = Point()
  for (name, label) in labels {
    _ = @axis(name)
    if point.has(name) { fail :duplicate_axis(name) }
    point[name] = label
  }

  @stored[layout.locate(@axes, point)]
}

pub fn NamedArray.axis(self, name: Str) -> Axis fails Problem {
  find_axis(@axes, name) else fail :unknown_axis(name)
}

pub fn NamedArray.has_axis(self, name: Str) -> Bool { find_axis(@axes, name) is not none }

// The same array with its axes in another order. Each has to be named once.
pub fn NamedArray.reorder_axes(self, names: [Text]) -> NamedArray<T> fails Problem {
  check_distinct(names)
  axes = names.map(name => @axis(name))
  for own in @axes {
    if not names.has(own.name) { fail :missing_axis(own.name) }
  }

  @rearranged(axes)
}

// The same array with the labels of one axis in another order. Each has to be given once.
pub fn NamedArray.reorder_labels(self, name: Str, labels: [Text]) -> NamedArray<T> fails Problem {
  (before, after) = (@axis(name), Axis(name, labels))
  for label in labels {
    if not before.has(label) { fail :unknown_label(name, label) }
  }

  for label in before.labels() {
    if not after.has(label) { fail :missing_label(name, label) }
  }

  @rearranged(@axes.map(own => if own.name == name { after } else { own }))
}

// The same values with one axis under another name, so that it lines up with a different axis.
pub fn NamedArray.rename_axis(self, name: Str, new_name: Str) -> NamedArray<T> fails Problem {
  renamed = @axis(name).renamed(new_name)
  axes = @axes.map(own => if own.name == name { renamed } else { own })
  check_distinct(names_of(axes))
  NamedArray { axes, stored: @stored }
}

// Lays the values out for other axes, among which are all the names of this array's.
fn NamedArray.rearranged(self, take axes: List<Axis>, fill: T? = none) -> NamedArray<T>
    fails Problem {
  if axes == @axes { return self }
  values = layout.rearranged(@values(), @axes, axes, fill)
  NamedArray { axes, stored: Frozen.of(values) }
}
