import big { Integer }
import named_axes { Amount, Axis, NamedArray, Problem, Row, RowAxes, UnknownLabel }
import random { Rng }
import tasks
import ./generators { awkward_float, permutations, random_array, scrambled, small_int }
import ./model { from_rows_of, model_of }
import ./samples { Usd, bit_axes, numbered, takings }

fn by_name() -> RowAxes { :names(["store", "product"]) }

fn three_stores() -> RowAxes {
  :whole([Axis("store", ["york", "leeds", "hull"]), Axis("product", ["rum", "tea"])])
}

// There are two rows for tea in leeds, and none for tea in bath or for rum in york.
fn receipts() -> List<Row<Usd>> {
  [
    Row(["leeds", "tea"], 2.50),
    Row(["bath", "rum"], 9.00),
    Row(["leeds", "tea"], 1.25),
    Row(["york", "tea"], 4.00),
    Row(["leeds", "rum"], 3.00),
  ]
}

test "an array has one row for each entry, in the order of its values" {
  rows = takings().rows()
  expect rows.map(row => row.value) == takings().values()
  expect rows[..3].map(row => row.labels) == [["leeds", "tea"], ["leeds", "rum"], ["bath", "tea"]]
  expect NamedArray.scalar(7).rows() == [Row([], 7)]
}

test "an array is built again from its rows and axes, whatever its values are" (seed: u64) {
  var rng = random.new(seed)
  array = random_array(edit rng, true, small_int).map(value => "{value}")
  var rows = array.rows()
  expect NamedArray.from_rows(rows, :whole(array.axes)) == array

  rng.shuffle(edit rows)
  expect NamedArray.from_rows(rows, :whole(array.axes)) == array
}

test "named axes have their labels in order of first appearance" {
  expect NamedArray.from_rows(receipts()[1..], by_name(), fill: 1.00) == NamedArray(
    [Axis("store", ["bath", "leeds", "york"]), Axis("product", ["rum", "tea"])],
    [9.00, 1.00, 3.00, 1.25, 1.00, 4.00],
  )
}

test "a repeated entry is refused even with a fill, and a missing one without" {
  expect NamedArray.from_rows(receipts(), by_name(), fill: 0.00) fails problem
    and problem == :duplicate_entry([("store", "leeds"), ("product", "tea")])
  expect NamedArray.from_rows(receipts()[1..], by_name()) fails problem
    and problem == :missing_entry([("store", "bath"), ("product", "tea")])
}

test "a row with a label that its axis lacks is refused or dropped" {
  rows = receipts()[1..].list()
  expect NamedArray.from_rows(rows, three_stores(), 0.00) fails :unknown_label("store", "bath")
  expect NamedArray.from_rows(rows, three_stores(), unknown: :drop) fails :missing_entry(_)

  // A row that's dropped isn't a repeat of another.
  expect NamedArray.from_rows(rows + [rows[0]], three_stores(), 0.00, :drop).values()
    == [0.00, 4.00, 3.00, 1.25, 0.00, 0.00]
}

test "a row with the wrong number of labels is always refused" {
  (axes, unknown) = (each(by_name(), three_stores()), each(UnknownLabel.all))
  labels = each<List<Text>>([], ["bath"], ["bath", "rum", "monday"])
  expect NamedArray.from_rows(receipts() + [Row(labels, 1.00)], axes, 0.00, unknown) fails problem
    and problem == :wrong_label_count(5, 2, labels.size)
}

test "there may be no rows, or no axes" {
  expect NamedArray<Usd>.from_rows([], three_stores(), 0.00).values() == List.filled(6, 0.00)
  expect NamedArray<Usd>.from_rows([], by_name()).axes == [Axis("store", []), Axis("product", [])]
  expect NamedArray.from_rows([Row([], 7)], :names([])) == NamedArray.scalar(7)
  expect NamedArray<Int>.from_rows([], :names([])) fails :missing_entry([])
}

test "rows can't have an axis twice" {
  axes = each<RowAxes>(:names(["x", "x"]), :whole([numbered("x", 1), numbered("x", 2)]))
  expect NamedArray.from_rows([Row(["0", "0"], 1)], axes) fails :duplicate_axis("x")
}

// Row n has the label n on every axis.
fn diagonal(axis_count: Size, fill: Int?) -> NamedArray<Int> {
  rows = List.filled_by(1000, n => Row(List.filled(axis_count, "{n}"), 1))
  NamedArray.from_rows(rows, :names(List.filled_by(axis_count, n => "axis {n}")), fill)
}

test "a missing entry is refused without making room for the array" {
  tasks.isolated(limits: tasks.Limits { memory: 5_000_000 }, () => {
    expect diagonal(4, none) fails :missing_entry(labels)
      and labels.map(pair => pair.1) == ["0", "0", "0", "1"]
  })
}

test "too many entries are refused, unless an empty axis leaves none" {
  expect diagonal(each(5, 70), each(none, some(0))) fails :too_large

  axes = bit_axes() + [numbered("nothing", 0)]
  rows = [Row(List.filled(71, "1"), 1)]
  expect NamedArray.from_rows(rows, :whole(axes)) fails :unknown_label("nothing", "1")
  expect NamedArray.from_rows(rows, :whole(axes), unknown: :drop).rows().is_empty()
}

test "a refusal says which row or entry is at fault" {
  entry: List<(Text, Text)> = [("store", "bath"), ("product", "tea")]
  expect "{Problem.missing_entry(entry)}" == "there's no row for store 'bath', product 'tea'"
  expect "{Problem.duplicate_entry([])}" == "there's more than one row for the only entry"
  expect "{Problem.wrong_label_count(5, 2, 1)}" == "the row at index 5 has 1 label, not 2"
}

test "repeated rows are added up, and the fill is only for entries with no row" {
  expect NamedArray.sum_rows(receipts(), by_name(), fill: 0.00) == takings()
  expect NamedArray.sum_rows(receipts(), by_name(), fill: 1.00).values()
    == [3.75, 3.00, 1.00, 9.00, 4.00, 1.00]
  expect NamedArray.sum_rows(receipts(), by_name()) fails problem
    and problem == :missing_entry([("store", "bath"), ("product", "tea")])
}

test "adding rows up doesn't drop any, or excuse a malformed one" {
  expect NamedArray.sum_rows(receipts(), three_stores(), 0.00) fails :unknown_label("store", "bath")
  expect NamedArray.sum_rows(receipts(), three_stores(), 0.00, :drop).values()
    == [0.00, 4.00, 3.00, 3.75, 0.00, 0.00]

  rows = receipts() + [Row<Usd>.new(["bath"], 1.00)]
  expect NamedArray.sum_rows(rows, three_stores(), 0.00, :drop) fails :wrong_label_count(5, 2, 1)
}

// The value of an entry that has a row for each term.
fn sum_of_rows<T: Amount>(terms: [T]) -> T {
  NamedArray.sum_rows(terms.map(term => Row(["a"], term)), :names(["x"])).values()[0]
}

test "rows may overflow on the way to a sum that fits" {
  expect sum_of_rows(each(permutations<i8>([100, 100, -100]))) == 100
  expect sum_of_rows<i8>([100, 100]) fails :overflow

  (most, cent) = (Usd.units(Int.max_value()), Usd.units(1))
  expect sum_of_rows([most, cent, -cent]) == most
  expect sum_of_rows([most, cent]) fails :overflow
  expect sum_of_rows([i128.max_value(), 5, -7]) == i128.max_value() - 2
  expect sum_of_rows([Integer.from_int(2), Integer.from_int(3)]) == Integer.from_int(5)
}

test "rows of floats give the same bits in every order" {
  (nan, other_nan) = (F64.nan(), F64.from_bits(F64.nan().bits() + 1))
  terms = each<List<F64>>([1e16, 1.0, -1e16, 1.0], [0.0, -0.0, -0.0], [nan, other_nan, -nan, 1.0])
  narrow = terms.map(term => F32(term))
  expect Set.of(permutations(terms).map(order => sum_of_rows(order).bits())).size == 1
  expect Set.of(permutations(narrow).map(order => sum_of_rows(order).bits())).size == 1
}

test "floats that only differ in their sign are added in the same order, whichever row is first" {
  expect sum_of_rows(each(permutations([0.1, 1.0, -1.0]))) == 0.10000000000000009

  orders = permutations<F32>([1e-12, 1.0, -1.0])
  expect Set.of(orders.map(order => sum_of_rows(order).bits())).size == 1
}

test "an infinity or a NaN only reaches its own entry" {
  odd = each(F64.nan(), F64.infinity())
  rows = [Row(["a"], 1.0), Row(["b"], odd), Row(["a"], 0.5), Row(["b"], 2.0)]
  expect "{NamedArray.sum_rows(rows, :names(["x"])).values()}" == "[1.5, {odd}]"
}

// Some rows for these axes. Now and then one has a label that its axis lacks.
fn random_rows<T: Copy + Owned>(
  edit rng: Rng,
  axes: [Axis],
  value: fn(edit Rng) -> T,
) -> List<Row<T>> {
  List.filled_by(rng.below(1 << rng.below(7)), _ => {
    labels = axes.map(axis => {
      if axis.size() == 0 or rng.below(30) == 0 { return "stray" }
      axis.labels()[rng.below(axis.size())]
    })

    Row(labels, value(edit rng))
  })
}

test "building from rows agrees with the model" (seed: u64, small_fill: i8?) {
  var rng = random.new(seed)
  (is_added, unknown) = (each(false, true), each(UnknownLabel.all))
  var axes = random_array(edit rng, true, small_int).axes
  (rows, fill) = (random_rows(edit rng, axes, small_int), small_fill.map(value => Int(value)))
  var given = RowAxes.whole(axes)
  if rng.below(2) == 0 {
    given = :names(axes.map(axis => axis.name))
    for at, edit axis in axes {
      axis = Axis(axis.name, Set.of(rows.map(row => row.labels[at])).keys())
    }
  }

  expected = from_rows_of(rows, axes, is_added, unknown is :drop, fill)
  built = {
    if is_added {
      NamedArray.sum_rows(rows, given, fill, unknown)
    } else {
      NamedArray.from_rows(rows, given, fill, unknown)
    }
  } catch _ {
    expect expected is none
    return
  }

  expect built.axes == axes and model_of(built) == expected
}

test "reordering rows, axes or labels doesn't change a float, even in its last bit" (seed: u64) {
  var rng = random.new(seed)
  array = random_array(edit rng, false, small_int)
  rows = random_rows(edit rng, array.axes, awkward_float)

  axes = scrambled(edit rng, array).axes
  columns = axes.map(axis => array.axes.find_where(own => own.name == axis.name) else panic("lost"))
  var moved = rows.map(row => Row(columns.map(at => row.labels[at]), row.value))
  rng.shuffle(edit moved)

  first = NamedArray.sum_rows(rows, :whole(array.axes), 0.1, :drop)
  second = NamedArray.sum_rows(moved, :whole(axes), 0.1, :drop)
  expect model_of(first.map(x => x.bits())) == model_of(second.map(x => x.bits()))
}
