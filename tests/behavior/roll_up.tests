import named_axes { Amount, Axis, NamedArray, Problem, Unmatched, Unpaired }
import random { Rng }
import ./generators {
  awkward_float, permutations, random_array, scrambled, small_int, with_int_fill,
}
import ./model { model_of, roll_up_of, settled_pairs }
import ./samples { Usd, bit_axes, by_product, numbered, takings, vector }

type Pairs = List<(Text, Text)>

const regions: Pairs = [("bath", "south"), ("york", "north"), ("leeds", "north"), ("york", "north")]

// There are no takings for hull or derby, and bath has no pair.
const other_regions: Pairs = [
  ("hull", "east"),
  ("york", "north"),
  ("derby", "north"),
  ("leeds", "north"),
]

fn by_region(
  pairs: [(Text, Text)],
  unpaired: Unpaired = :refuse,
  unmatched: Unmatched<Usd> = :refuse,
) -> NamedArray<Usd> {
  takings().roll_up("store", into: "region", pairs, unpaired, unmatched)
}

test "a roll-up adds up each group's labels, and a repeated pair counts once" {
  expect by_region(regions) == by_product("region", ["south", "north"], [0.00, 9.00, 7.75, 3.00])
}

test "the new axis may keep the old name, but can't take another's" {
  expect takings().roll_up("store", "store", regions)
    == by_region(regions).rename_axis("region", "store")
  expect takings().roll_up("store", "product", regions) fails :duplicate_axis("product")
  expect takings().roll_up("town", "region", regions) fails :unknown_axis("town")
}

test "a label with two different groups is always refused" {
  unpaired = each<Unpaired>(:refuse, :drop, :catch_all("other"))
  unmatched = each<Unmatched<Usd>>(:refuse, :drop, :fill(1.00))
  expect by_region(regions + [("york", "south")], unpaired, unmatched) fails problem
    and problem == :conflicting_groups("store", "york")
  expect by_region(other_regions + [("hull", "north")], unpaired, unmatched) fails problem
    and problem == :conflicting_groups("store", "hull")
}

test "a label with no pair and a pair with no label each need a choice of their own" {
  expect by_region(other_regions) fails :unknown_label("store", "hull")
  expect by_region(other_regions, unpaired: :drop) fails :unknown_label("store", "hull")
  expect by_region(other_regions, unmatched: :drop) fails :unpaired_label("store", "bath")
  expect by_region(other_regions, :drop, :drop) == by_product("region", ["north"], [7.75, 3.00])
}

test "a catch-all comes last if it's needed, unless a pair that counts has it" {
  last = each("other", "east")
  expect by_region(other_regions, :catch_all(last), :drop)
    == by_product("region", ["north", last], [7.75, 3.00, 0.00, 9.00])
  expect by_region(other_regions, :catch_all("east"), :fill(1.00))
    == by_product("region", ["east", "north"], [1.00, 10.00, 8.75, 4.00])
  expect by_region(regions, :catch_all("other")) == by_region(regions)
}

test "a refusal says which label is at fault" {
  expect "{Problem.unpaired_label("store", "bath")}"
    == "the label 'bath' of the axis 'store' has no group"
  expect "{Problem.conflicting_groups("store", "york")}"
    == "the label 'york' of the axis 'store' is paired with two different groups"
}

test "there may be no groups, and too many entries are refused" {
  expect by_region([], :drop) == by_product("region", [], [])

  empty = NamedArray<Int>.new(bit_axes() + [numbered("x", 0)], [])
  expect empty.roll_up("x", "x", [("a", "all")], unmatched: :drop) == empty
  expect empty.roll_up("x", "x", [("a", "all")], unmatched: :fill(0)) fails :too_large
}

// The total of a group that has a label for each term, and some more for the fill.
fn group_total<T: Amount>(terms: [T], missing: Size, fill: T) -> T {
  pairs = numbered("x", terms.size + missing).labels().map(label => (label, Text() + "all"))
  array = NamedArray([numbered("x", terms.size)], terms)
  array.roll_up("x", "x", pairs, unmatched: :fill(fill)).values()[0]
}

test "a group may overflow on the way to a total that fits, even in its fills" {
  expect group_total(each(permutations<i8>([100, 100, -100])), 0, 0) == 100
  expect group_total<i8>([100, 100], 0, 0) fails :overflow
  expect group_total<i8>([-100, -100], 3, 100) == 100
  expect group_total<i8>([-100], 3, 100) fails :overflow

  most = Usd.units(Int.max_value())
  expect group_total([-most], 2, most) == most
  expect group_total([Usd.units(1)], 1, most) fails :overflow
}

test "a total is refused exactly when it doesn't fit" (terms: List<i8>, more: u8, fill: i8) {
  missing = 1 + Int(more) % each(4, 256)
  if i8.of(terms.sum(term => Int(term)) + missing * fill) is some(answer) {
    expect group_total(terms, missing, fill) == answer
  } else {
    expect group_total(terms, missing, fill) fails :overflow
  }
}

test "a group of floats has the same bits in every order of its labels and pairs" {
  array = vector("x", ["a", "b", "c", "d"], [1e16, 1.0, -1e16, 1.0])
  orders = permutations(array.axes[0].labels())
  bits = orders.flat_map(labels => orders.map(paired => {
    pairs: Pairs = paired.map(label => (label, "all"))
    array.reorder_labels("x", labels).roll_up("x", "x", pairs).values()[0].bits()
  }))

  expect Set.of(bits).size == 1
}

test "a group's fills are added together before its stored values" {
  pairs: Pairs = [("a", "all"), ("b", "all"), ("c", "all")]
  filled = vector("x", ["a"], [1e16]).roll_up("x", "x", pairs, unmatched: :fill(1.0))
  stored = vector("x", ["a", "b", "c"], [1e16, 1.0, 1.0]).roll_up("x", "x", pairs)
  expect filled.values() == [10_000_000_000_000_002.0]
  expect stored.values() == [10_000_000_000_000_000.0]
}

test "an infinity or a NaN only reaches its own group, even as a fill" {
  odd = each(F64.nan(), F64.infinity())
  pairs: Pairs = [("a", "north"), ("b", "south")]
  both = vector("x", ["a", "b"], [1.5, odd]).roll_up("x", "region", pairs)
  filled = vector("x", ["a"], [1.5]).roll_up("x", "region", pairs, unmatched: :fill(odd))
  expect "{both.values()}" == "[1.5, {odd}]" and "{filled.values()}" == "[1.5, {odd}]"
}

// Pairs for some of the labels that arrays have, and for two that they never do. A label may have
// several, which now and then disagree.
fn random_pairs(edit rng: Rng) -> Pairs {
  var pairs = Pairs()
  for label in ["a", "b", "c", "d", "e"] {
    group = "group {rng.below(3)}"
    for _ in 0..rng.below(3) {
      pairs.push((label, if rng.below(20) == 0 { "odd" } else { group }))
    }
  }

  rng.shuffle(edit pairs)
  pairs
}

test "rolling up agrees with the model" (seed: u64, policy: Unmatched<i8>) {
  var rng = random.new(seed)
  (array, unmatched) = (random_array(edit rng, true, small_int), with_int_fill(policy))
  unpaired = each<Unpaired>(:refuse, :drop, :catch_all("group 1"))
  model = model_of(array)
  for axis in array.axes {
    (pairs, into) = (random_pairs(edit rng), if rng.below(2) == 0 { axis.name } else { "new" })
    settled = settled_pairs(model.labels[axis.name], pairs, unpaired, unmatched) else {
      expect array.roll_up(axis.name, into, pairs, unpaired, unmatched) fails _
      continue
    }

    rolled = array.roll_up(axis.name, into, pairs, unpaired, unmatched)
    groups = Axis(into, Set.of(settled.map(pair => pair.1)).keys())
    expect rolled.axes == array.axes.map(own => if own == axis { groups } else { own })
    expect model_of(rolled) == roll_up_of(model, axis.name, into, settled, unmatched)
  }
}

test "reordering pairs, axes or labels doesn't change a float, even in its last bit" (seed: u64) {
  var rng = random.new(seed)
  array = random_array(edit rng, true, awkward_float)
  fill = Unmatched.fill(awkward_float(edit rng))
  for axis in array.axes {
    var pairs = random_pairs(edit rng).filter(pair => pair.1 != "odd")
    first = array.roll_up(axis.name, "new", pairs, :catch_all("group 1"), fill)
    rng.shuffle(edit pairs)
    second =
      scrambled(edit rng, array).roll_up(axis.name, "new", pairs, :catch_all("group 1"), fill)
    expect model_of(first.map(x => x.bits())) == model_of(second.map(x => x.bits()))
  }
}
