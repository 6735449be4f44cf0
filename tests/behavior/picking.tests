import named_axes { Axis, NamedArray, Unmatched }
import random
import ./generators { random_array, shuffled, small_int, with_int_fill }
import ./model { model_of, value_under }
import ./samples { Usd, bit_axes, by_product, numbered, takings, vector }

test "picking one label leaves its axis out" {
  york = takings().pick("store", "york")
  expect york == vector<Usd>("product", ["tea", "rum"], [4.00, 0.00])
  expect york.pick("product", "tea") == NamedArray<Usd>.scalar(4.00)
  expect takings().pick("product", "rum").values() == [3.00, 9.00, 0.00]
}

test "an unknown axis or label can't be picked" {
  expect takings().pick("store", "hull") fails :unknown_label("store", "hull")
  expect takings().pick("town", "york") fails :unknown_axis("town")
  expect takings().pick_labels("town", [], :drop) fails :unknown_axis("town")
}

test "a listed label that the axis lacks is refused, dropped or filled" {
  stores: List<Text> = ["york", "hull", "leeds"]
  expect takings().pick_labels("store", stores) fails :unknown_label("store", "hull")
  expect takings().pick_labels("store", stores, :drop)
    == by_product("store", ["york", "leeds"], [4.00, 0.00, 3.75, 3.00])
  expect takings().pick_labels("store", stores, :fill(7.00))
    == by_product("store", stores, [4.00, 0.00, 7.00, 7.00, 3.75, 3.00])
}

test "a label that's listed twice is refused under every policy" {
  (store, unmatched) = (each("york", "hull"), each<Unmatched<Usd>>(:refuse, :drop, :fill(7.00)))
  expect takings().pick_labels("store", [store, store], unmatched) fails problem
    and problem == :duplicate_label("store", store)
}

test "the list may be empty, and the values needn't be numbers" {
  expect takings().pick_labels("store", []) == by_product("store", [], [])

  owners = vector<Text>("store", ["york"], ["Ann"])
  expect owners.pick_labels("store", ["hull", "york"], :fill("nobody")).values()
    == ["nobody", "Ann"]
}

test "filling in a label is refused if that makes too many entries" {
  empty = NamedArray<Int>.new(bit_axes() + [numbered("x", 0)], [])
  expect empty.pick_labels("x", ["a"], :fill(0)) fails :too_large
  expect empty.pick_labels("x", ["a"], :drop) == empty
  expect empty.pick("bit 3", "1").values().is_empty()
}

test "a label can be filled with a float below zero" {
  listed: List<Text> = ["tea", "rum"]
  tea = vector("product", ["tea"], [2.0])
  expect tea.pick_labels("product", listed, :fill(-1.0)).values() == [2.0, -1.0]
  expect tea.map(x => F32(x)).pick_labels("product", listed, :fill(-1.0)).values() == [2.0, -1.0]
}

test "picking one label agrees with the model" (seed: u64) {
  var rng = random.new(seed)
  array = random_array(edit rng, true, small_int)
  for axis in array.axes {
    for label in axis.labels() {
      picked = array.pick(axis.name, label)
      expect picked.axes == array.axes.filter(other => other.name != axis.name)
      for key, value in model_of(picked).entries {
        expect value == model_of(array).entries[(key + [(axis.name, label)]).sorted()]
      }
    }
  }
}

test "picking a list agrees with the model" (seed: u64, policy: Unmatched<i8>) {
  var rng = random.new(seed)
  (array, unmatched) = (random_array(edit rng, true, small_int), with_int_fill(policy))
  for axis in array.axes {
    listed = shuffled(edit rng, ["a", "b", "c", "d"]).filter(_ => rng.below(2) == 0)
    known = listed.filter(label => axis.labels().has(label))
    if unmatched is :refuse and known != listed {
      expect array.pick_labels(axis.name, listed) fails :unknown_label(name, label)
        and name == axis.name
        and listed.has(label)
        and not known.has(label)
      continue
    }

    picked = array.pick_labels(axis.name, listed, unmatched)
    wanted = Axis(axis.name, if unmatched is :drop { known } else { listed })
    expect picked.axes == array.axes.map(own => if own == axis { wanted } else { own })
    for key, value in model_of(picked).entries {
      expect value == value_under(model_of(array), key, unmatched)
    }
  }
}
