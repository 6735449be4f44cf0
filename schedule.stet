// Settles how a product is to be worked out, and then runs it.
part of named_axes

// All that's settled about a product before any value is read.
type Schedule { axes: ProductAxes, places: Map<Text, Size>, network: Network }
  claim are_places(@places, @axes.matched())
  claim @network.order.size == @network.operands.size - 1
  claim every name: Text { @network.is_kept(name) == names_axis(@axes.kept, name) }

// `operands` has each array's own axes. The planner picks an order if there's none.
fn Schedule.new(
  take axes: ProductAxes,
  take operands: List<List<Axis>>,
  order: [(Int, Int)]?,
) -> Schedule {
  proved require order is not some(pairs) or is_valid_order(pairs, operands.size)
  claim is_valid_order(result.network.order, operands.size)
  claim if order is some(pairs) { result.network.order == pairs }
  claim identical(result.axes, old axes) and identical(result.network.operands, operands)

  var network = Network(operands, axes.kept, axes.summed)
  _ = take operands  // This frees them before the planner needs its room.
  if order is some(pairs) { network.follow(pairs) } else { planner.multiply_all(edit network) }

  // The planner only proposes an order. The network and this check see to it that it's a valid one.
  if network.available_count() != 1 { panic("an order leaves just one term") }

  places = places_of(axes.kept + axes.summed)
  Schedule { axes, places, network }
}

// Runs the product, and if it overflows an i128 on the way, runs it again on unlimited integers.
fn Schedule.answer<T: Factor>(self, arrays: [NamedArray<T>], fill: T?) -> NamedArray<T>
    fails Problem {
  spec originals = tables_of(arrays, fill)
  proved require @can_run(arrays, fill)
  claim if fails {
    (fails :too_large and max(count_of(@axes.kept), count_of(@axes.matched())) > max_entries)
      or (fails :overflow and may_overflow<T>(originals, @axes.kept, @axes.summed))
  }

  claim if succeeds { identical(result.axes, @axes.kept) }
  claim if succeeds and T.range().is_exact() {
    result.table(none).has_totals(originals, @axes.summed)
  }

  last = @run(arrays, fill) catch :overflow {
    unlimited_fill = if fill is some(value) {
      some(value.to_integer() else fail :overflow)
    } else {
      none
    }

    unlimited = arrays.map(to_unlimited)

    prove if T.range().is_exact() {
      every at, array in unlimited { identical(array.table(unlimited_fill), originals[at]) }
    }

    prove if T.range().is_exact() { identical(tables_of(unlimited, unlimited_fill), originals) }
    return to_own_type<Integer, T>(
      @run(unlimited, unlimited_fill).into_array(),
      integer => T.from_integer(integer),
    )
  }

  last.into_array()
}

// Fails at the first partial result that fits neither its own type nor an i128.
fn Schedule.run<T: Factor>(self, arrays: [NamedArray<T>], fill: T?) -> Term<T> fails Problem {
  spec originals = tables_of(arrays, fill)
  proved require @can_run(arrays, fill)
  claim if fails {
    (fails :too_large and max(count_of(@axes.kept), count_of(@axes.matched())) > max_entries)
      or (fails :overflow and T.range() is not :unlimited)
  }

  claim if succeeds { identical(result.axes(), @axes.kept) and result.suits_type() }
  claim if succeeds and T.range().is_exact() {
    result.table(none).has_totals(originals, @axes.summed)
  }

  prove identical(originals.map(table => table.axes), arrays.map(array => array.axes))
  proof true_totals.apart(@axes.kept, @axes.summed)

  // A term is taken out as it's used, which frees it.
  var terms = @first_terms(arrays, fill)
  for step, (left, right) in @network.order {
    invariant terms.size == arrays.size + step and @can_use_all(terms, fill)
    invariant if T.range().is_exact() { @has_reached(step, tables_left(terms, fill), originals) }

    spec before = tables_left(terms, fill)
    left_term = terms[left].take() else panic("the order uses each term once")
    right_term = terms[right].take() else panic("the order uses each term once")
    product = @product_term(terms.size, left_term, right_term, fill)
    spec merged = product.table(fill)
    terms.push(product)
    proof if T.range().is_exact() { @take_step(step, before, merged, originals) }
  }

  spec finished = tables_left(terms, fill)
  last = terms[terms.size - 1].take() else panic("the order leaves the last term")
  answer = last.rearranged(@axes.kept, fill)
  proof if T.range().is_exact() {
    @finish(finished, originals)
    merging.last_has_totals(finished, answer.table(none), originals, @axes.summed)
  }

  answer
}

// Makes a term of each array.
fn Schedule.first_terms<T: Amount>(self, arrays: [NamedArray<T>], fill: T?) -> List<Term<T>?>
    fails Problem {
  spec originals = tables_of(arrays, fill)
  proved require @can_run(arrays, fill)
  claim if fails {
    (fails :too_large and count_of(@axes.matched()) > max_entries)
      or (fails :overflow and T.range() is not :unlimited)
  }

  claim if succeeds { result.size == arrays.size and @can_use_all(result, fill) }
  claim if succeeds and T.range().is_exact() {
    @has_reached(0, tables_left(result, fill), originals)
  }

  prove identical(originals.map(table => table.axes), arrays.map(array => array.axes))
  proof merging.originals_stand(originals, @axes.kept, @axes.summed)
  var terms = List<Term<T>?>()
  for term, array in arrays {
    // The terms so far, with the arrays that are left, still give the same totals.
    invariant if T.range().is_exact() { @has_begun(tables_left(terms, fill), originals) }

    spec before = tables_left(terms, fill)
    first = @first_term(term, array, fill)
    spec merged = first.table(fill)
    terms.push(first)
    proof if T.range().is_exact() {
      @take_first_step(before, merged, originals)
      prove identical(tables_left(terms, fill), before + [merged])
    }
  }

  terms
}

// Sums an array over the axes that nothing else needs.
fn Schedule.first_term<T: Amount>(self, term: Int, array: NamedArray<T>, fill: T?) -> Term<T>
    fails Problem {
  proved require count_of(@axes.matched()) > 0, @axes.can_use(array, fill)
  proved require every name: Text {
    if @network.carries(term, name) { names_axis(array.axes, name) }
  }

  claim if fails {
    (fails :too_large and count_of(@axes.matched()) > max_entries)
      or (fails :overflow and T.range() is not :unlimited)
  }

  claim if succeeds { @can_use_term(result, fill) }
  claim if succeeds {
    every name: Text {
      names_axis(result.axes(), name) == @network.carries(term, name)
    }
  }

  claim if succeeds and T.range().is_exact() {
    identical(result.table(fill), array.table(fill))
      or is_merge(result.table(fill), [array.table(fill)], @axes.matched())
  }

  unneeded = @axes_where(array.axes, name => not @network.has_axis(term, name))

  if unneeded.is_empty() { return :own(array) }

  needed = @axes_of(term)
  proof {
    merging.both_selections(needed, unneeded, @axes.matched())
    merging.selection_fits(needed + unneeded, @axes.matched())
  }

  sums: Term<T> = :own(array.sum_then_fill(needed, unneeded, fill, total)) catch :overflow {
    :in_i128(array.sum_then_fill(needed, unneeded, fill, terms => total_as<T, i128>(terms)))
  }

  proof if T.range().is_exact() {
    merging.totals_are_merge(sums.table(fill), [array.table(fill)], unneeded, @axes.matched())
  }

  sums
}

// Multiplies two terms, and sums over the axes that nothing else needs.
fn Schedule.product_term<T: Factor>(
  self,
  term: Int,
  left: Term<T>,
  right: Term<T>,
  fill: T?,
) -> Term<T> fails Problem {
  spec group = [left.table(fill), right.table(fill)]
  proved require count_of(@axes.matched()) > 0,
    @can_use_term(left, fill),
    @can_use_term(right, fill)
  claim if fails {
    (fails :too_large and count_of(@axes.matched()) > max_entries)
      or (fails :overflow and T.range() is not :unlimited)
  }

  claim if succeeds { @can_use_term(result, fill) }
  claim if succeeds {
    every name: Text {
      names_axis(result.axes(), name)
        == if names_axis(left.axes(), name) and names_axis(right.axes(), name) {
          @network.carries(term, name)
        } else {
          names_axis(left.axes(), name) or names_axis(right.axes(), name)
        }
    }
  }

  claim if succeeds and T.range().is_exact() {
    is_merge(result.table(fill), group, @axes.matched())
  }

  shared = @axes_where(left.axes(), name => right.has_axis(name))
  batch = shared.filter(axis => @network.has_axis(term, axis.name))
  depth = shared.filter(axis => not @network.has_axis(term, axis.name))
  rows = @axes_where(left.axes(), name => not right.has_axis(name))
  columns = @axes_where(right.axes(), name => not left.has_axis(name))

  proof {
    prove every name: Text {
      names_axis(shared, name) == (names_axis(left.axes(), name) and names_axis(right.axes(), name))
    }

    prove every name: Text {
      names_axis(batch, name) == (names_axis(shared, name) and @network.carries(term, name))
    }

    prove every name: Text {
      names_axis(depth, name) == (names_axis(shared, name) and not @network.carries(term, name))
    }

    prove every name: Text {
      names_axis(rows, name)
        == (names_axis(left.axes(), name) and not names_axis(right.axes(), name))
    }

    prove every name: Text {
      names_axis(columns, name)
        == (names_axis(right.axes(), name) and not names_axis(left.axes(), name))
    }

    prove is_selection(batch, @axes.matched()) and is_selection(depth, @axes.matched())
    three_selections(batch, rows, columns, @axes.matched())
    three_selections(batch, rows, depth, @axes.matched())
    three_selections(batch, depth, columns, @axes.matched())
    prove left.covers(batch + rows + depth, fill) and right.covers(batch + depth + columns, fill)
  }

  product = matrix_product(left, right, fill, batch, rows, depth, columns)
  proof if T.range().is_exact() {
    merging.totals_are_merge(product.table(fill), group, depth, @axes.matched())
  }

  product
}

fn Schedule.axes_of(self, term: Int) -> List<Axis> {
  claim is_selection(result, @axes.matched())
  claim every name: Text {
    names_axis(result, name) == (names_axis(@axes.matched(), name) and @network.carries(term, name))
  }

  @axes_named(@network.axes_of(term))
}

// Some of a term's axes, with their matched labels.
fn Schedule.axes_where(self, axes: [Axis], is_wanted: fn(Str) -> Bool) -> List<Axis> {
  claim is_selection(result, @axes.matched())
  claim every name: Text {
    names_axis(result, name)
      == (names_axis(@axes.matched(), name) and names_axis(axes, name) and is_wanted(name))
  }

  @axes_named(Set.of(names_of(axes)).filter(name => is_wanted(name)))
}

// Some of the matched axes. Those that are summed come in the order that their sums have to take.
fn Schedule.axes_named(self, names: Set<Text>) -> List<Axis> {
  claim is_selection(result, @axes.matched())
  claim every name: Text {
    names_axis(result, name) == (names_axis(@axes.matched(), name) and names.has(name))
  }

  places = names.keys().map(name => @places[name]).sorted()
  (kept, summed) = (@axes.kept[..], @axes.summed[..])
  places.map(at => if at < kept.size { kept[at] } else { summed[at - kept.size] })
}
