// Numeric arrays whose arithmetic lines up axes by name and entries by label.

pub module

part arithmetic
part extremes
part picking
part printing
part product_axes
part products
part roll_up
part rows
part schedule
part single_labels
part sums
part terms
part zero_fill
part proofs/extremes
part proofs/product_axes
part proofs/roll_up
part proofs/schedule
part proofs/single_labels

import big { Integer }
import unicode { Align }
import ./adders { total, total_as, unordered_total }
import ./axis {
  are_distinct, are_places, are_same_axes, has_distinct_names, labels_within, names_axis,
  names_within, places_of,
}
import ./grouping
import ./layout { Lookup, check_distinct, entry_count, find_axis, max_entries, names_of, tabulate }
import ./matching { join_axes }
import ./matrices
import ./proofs/merging { is_held, is_merge, is_selection, stand_for }
import ./network { Network, check_order, is_left, is_valid_order }
import ./numbers
import ./planner
import ./proofs/positions {
  Point, are_labels_of, are_on, count_of, index_on, is_inside, is_on, point_at, position_of,
  value_in,
}
import ./problem
import ./proofs/true_totals { Table, total_at }

// A name, and some different labels in order, as in `Axis("region", ["north", "south"])`.
pub type Axis = axis.Axis

// What to do about a label that one array has on an axis, and another lacks on the axis of that
// name. `:refuse` fails, `:drop` leaves the label out of the result, and `:fill(value)` keeps it
// and uses that value for each entry that an array lacks.
pub type Unmatched<T: Copy + Owned> = matching.Unmatched<T>

// What a roll-up does about a label of the axis that has no pair. `:refuse` fails, `:drop` leaves
// its values out, and `:catch_all(group)` puts it in that group, which comes last unless a pair has
// it too.
pub type Unpaired = grouping.Unpaired

// Why an operation was refused.
pub type Problem = problem.Problem

// A number that can be added and subtracted: any integer, float or Decimal, or a `big.Integer`.
pub trait Amount = numbers.Amount

// An Amount that can be multiplied by another of its type, which a Decimal can't.
pub trait Factor = numbers.Factor

// An Amount that can be divided by another of its type, which a Decimal can't.
pub trait Divisible = numbers.Divisible

// An Amount that can be compared with another of its type, as every built-in one can.
pub trait Comparable = numbers.Comparable

// A value for each combination of its axes' labels. An array never changes, and copies of it share
// its values.
pub type NamedArray<T: Copy + Owned> { pub readonly axes: List<Axis>, stored: Frozen<List<T>> }
  claim has_distinct_names(@axes) and @stored.size == count_of(@axes)

// Two arrays are `==` only if their axes and labels are in the same order too.
pub NamedArray is Equal

// Makes an array from its values in row-major order, where the last axis changes fastest.
pub fn NamedArray.new(take axes: List<Axis>, take values: List<T>) -> NamedArray<T> fails Problem {
  claim succeeds == (has_distinct_names(old axes) and (old values).size == count_of(old axes))
  claim if succeeds {
    identical(result.axes, old axes) and identical(result.values(), old values)
  }

  check_distinct(names_of(axes))
  count = entry_count(axes)
  if values.size != count { fail :wrong_value_count(count, values.size) }
  NamedArray { axes, stored: Frozen.of(values) }
}

// Makes an array with no axes, whose one value is spread along every axis of any that it meets.
pub fn NamedArray.scalar(take value: T) -> NamedArray<T> {
  NamedArray { axes: [], stored: Frozen.of([value].list()) }
}

// The values in row-major order.
pub fn NamedArray.values(self) -> [T] { @stored.value }

// The value under one label of each axis. Each pair is an axis name and a label, in any order.
pub fn NamedArray.at(self, labels: [(Str, Str)]) -> T fails Problem {
  claim succeeds == picks_one_entry(labels, @axes)
  claim if succeeds {
    every point: Point {
      if every (name, label) in labels { point.get(name) == label } {
        identical(@value_at(point), some(result))
      }
    }
  }

  var given = Map<Text, Text>()
  for done, (name, label) in labels {
    invariant every known, its_label in given {
      any pair in labels[..done] { pair.0 == known and pair.1 == its_label }
    }

    invariant every pair in labels[..done] { given.get(pair.0) == pair.1 and @has_axis(pair.0) }
    invariant labels[..done].all_distinct(pair => pair.0)

    _ = @axis(name)
    if given.has(name) { fail :duplicate_axis(name) }
    given[name] = label
  }

  position = layout.locate(@axes, given)
  prove every point: Point {
    if every (name, label) in labels { point.get(name) == label } {
      is_inside(@axes, point) and positions.position_of(@axes, point) == position
    }
  } by {
    positions.same_labels_same_position(@axes, Point.of(given), point)
  }

  @stored[position]
}

pub fn NamedArray.axis(self, name: Str) -> Axis fails Problem {
  find_axis(@axes, name) else fail :unknown_axis(name)
}

pub fn NamedArray.has_axis(self, name: Str) -> Bool {
  claim result == names_axis(@axes, name)

  find_axis(@axes, name) is not none
}

// The same array with its axes in another order. Each has to be named once.
pub fn NamedArray.reorder_axes(self, names: [Text]) -> NamedArray<T> fails Problem {
  claim succeeds == is_reordering(names, names_of(@axes))
  claim if succeeds {
    names_of(result.axes) == names and every one in result.axes { @axes.has(one) }
  }

  claim if succeeds {
    every point: Point { identical(result.value_at(point), @value_at(point)) }
  }

  check_distinct(names)
  axes = names.map(name => @axis(name))
  for own in @axes {
    if not names.has(own.name) { fail :missing_axis(own.name) }
  }

  proof if count_of(@axes) > 0 { positions.count_within(axes, @axes) }
  @rearranged(axes)
}

// The same array with the labels of one axis in another order. Each has to be given once.
pub fn NamedArray.reorder_labels(self, name: Str, labels: [Text]) -> NamedArray<T> fails Problem {
  claim succeeds == any own in @axes { own.name == name and is_reordering(labels, own.labels()) }
  claim if succeeds {
    result.axes.size == @axes.size and every at, own in @axes {
      result.axes[at].name == own.name
        and result.axes[at].labels() == if own.name == name { labels } else { own.labels() }
    }
  }

  claim if succeeds {
    every point: Point { identical(result.value_at(point), @value_at(point)) }
  }

  (before, after) = (@axis(name), Axis(name, labels))
  for label in labels {
    if not before.has(label) { fail :unknown_label(name, label) }
  }

  for label in before.labels() {
    if not after.has(label) { fail :missing_label(name, label) }
  }

  axes = @axes.map(own => if own.name == name { after } else { own })
  prove after.is_within(before)
  proof if count_of(@axes) > 0 { positions.count_within(axes, @axes) }
  @rearranged(axes)
}

// The same values with one axis under another name, so that it lines up with a different axis.
pub fn NamedArray.rename_axis(self, name: Str, new_name: Str) -> NamedArray<T> fails Problem {
  claim succeeds == (@has_axis(name) and (new_name == name or not @has_axis(new_name)))
  claim if succeeds { identical(result.values(), @values()) }
  claim if succeeds {
    result.axes.size == @axes.size and every at, own in @axes {
      result.axes[at].labels() == own.labels()
        and result.axes[at].name == if own.name == name { new_name } else { own.name }
    }
  }

  renamed = @axis(name).renamed(new_name)
  axes = @axes.map(own => if own.name == name { renamed } else { own })
  check_distinct(names_of(axes))
  NamedArray { axes, stored: @stored }
}

// Lays the values out for other axes, among which are all the names of this array's.
fn NamedArray.rearranged(self, take axes: List<Axis>, fill: T? = none) -> NamedArray<T>
    fails Problem {
  require every j in 0..axes.size {
    every i in 0..j { axes[i].name != axes[j].name }
  }

  require @axes.all(own => axes.any(wanted => wanted.name == own.name))
  claim if count_of(old axes) > max_entries { fails :too_large } else { succeeds }
  claim if succeeds { identical(result.axes, old axes) }
  claim if succeeds {
    every point: Point {
      if is_inside(old axes, point) and (is_inside(@axes, point) or fill is not none) {
        identical(result.value_at(point), @value_at(point) else fill)
      }
    }
  }

  if axes == @axes {
    proof positions.equal_axes_same_places(axes, @axes)
    return NamedArray { axes, stored: @stored }
  }

  values = layout.rearranged(@values(), @axes, axes, fill)
  NamedArray { axes, stored: Frozen.of(values) }
}

// The value under the labels that a point gives, or none if the array has no such entry. It ignores
// the labels of any axes that the array doesn't have. The claims are written in terms of this.
pub spec fn NamedArray.value_at(self, point: Point) -> T? { value_in(@values(), @axes, point) }

// Whether `texts` has each of the originals once, and nothing else.
pub spec fn is_reordering(texts: [Text], originals: [Text]) -> Bool {
  are_distinct(texts)
    and (every text in texts { originals.has(text) })
    and every original in originals { texts.has(original) }
}

// Whether the pairs give each axis one of its labels, and name nothing else.
pub spec fn picks_one_entry(labels: [(Str, Str)], axes: [Axis]) -> Bool {
  labels.all_distinct(pair => pair.0)
    and (every pair in labels {
      any axis in axes { axis.name == pair.0 }
    })
    and every axis in axes {
      any pair in labels { pair.0 == axis.name and axis.has(pair.1) }
    }
}

// The array's values and its fill as whole numbers, which is what the claims on sums are about.
internal spec fn NamedArray.table<T: Amount>(self, fill: T?) -> Table {
  claim every point: Point {
    if (@value_at(point) else fill) is some(value) { result.at(point) == value.whole() }
  }

  Table {
    axes: @axes,
    values: @values().map(value => value.whole()),
    fill: if fill is some(value) { value.whole() } else { 0 },
  }
}

// Whether there's a value for each entry of the wanted axes, either stored or filled in.
spec fn NamedArray.covers(self, wanted: [Axis], fill: T?) -> Bool {
  fill is not none or every own in @axes {
    every one in wanted {
      if one.name == own.name { one.is_within(own) }
    }
  }
}

proof fn same_values_same_table<T: Amount>(
  laid_out: NamedArray<T>,
  source: NamedArray<T>,
  fill: T?,
) {
  require source.covers(laid_out.axes, fill), names_within(source.axes, laid_out.axes)
  require every point: Point {
    if is_inside(laid_out.axes, point) and (is_inside(source.axes, point) or fill is not none) {
      identical(laid_out.value_at(point), source.value_at(point) else fill)
    }
  }

  claim laid_out.table(none).is_layout_of(source.table(fill))
}
