// Settles how a product is to be worked out, and then runs it.
part of named_axes

// All that's settled about a product before any value is read.
type Schedule { kept: List<Axis>, summed: List<Axis>, places: Map<Text, Size>, network: Network }
  claim has_distinct_names(@kept + @summed) and are_places(@places, @kept + @summed)

// The schedule has none of the axes that are set aside.
fn Schedule.new<T: Copy + Owned>(
  arrays: [NamedArray<T>],
  axes: ProductAxes,
  order: [(Int, Int)]?,
) -> Schedule {
  proved require order is not some(pairs) or is_valid_order(pairs, arrays.size)
  claim is_valid_order(result.network.order, arrays.size)
  claim if order is some(pairs) { result.network.order == pairs }
  claim identical(result.kept, beside_singles(axes.kept, axes.singles))
  claim identical(result.summed, beside_singles(axes.summed, axes.singles))
  claim identical(
    result.network.operands,
    arrays.map(array => beside_singles(array.axes, axes.singles)),
  )
  claim every name: Text {
    result.network.is_kept(name) == names_axis(result.kept, name)
  }

  kept = without_singles(axes.kept, axes.singles)
  summed = without_singles(axes.summed, axes.singles)
  operands = arrays.map(array => without_singles(array.axes, axes.singles))
  var network = Network(operands, kept, summed)
  if order is some(pairs) { network.follow(pairs) } else { planner.multiply_all(edit network) }

  // The planner only proposes an order. The network and this check see to it that it's a valid one.
  if network.available_count() != 1 { panic("an order leaves just one term") }
  Schedule { kept, summed, places: places_of(kept + summed), network }
}

// Runs the product, and if it overflows an i128 on the way, runs it again on unlimited integers.
fn Schedule.answer<T: Factor>(self, arrays: [NamedArray<T>], fill: T?) -> NamedArray<T>
    fails Problem {
  spec originals = tables_of(arrays, fill)
  proved require count_of(@matched()) > 0,
    @is_for(arrays.map(array => array.axes)),
    every array in arrays { @can_use(array, fill) }
  claim if fails {
    (fails :too_large and max(count_of(@kept), count_of(@matched())) > max_entries)
      or (fails :overflow and may_overflow<T>(originals, @kept, @summed))
  }

  claim if succeeds { identical(result.axes, @kept) }
  claim if succeeds and T.range().is_exact() { result.table(none).has_totals(originals, @summed) }

  last = @run(arrays, fill) catch :overflow {
    wide_fill = if fill is some(value) {
      some(value.to_integer() else fail :overflow)
    } else {
      none
    }

    wide = arrays.map(widened)

    prove if T.range().is_exact() {
      every at, array in wide { identical(array.table(wide_fill), originals[at]) }
    }

    prove if T.range().is_exact() { identical(tables_of(wide, wide_fill), originals) }
    return narrowed<Integer, T>(
      @run(wide, wide_fill).into_array(),
      integer => T.from_integer(integer),
    )
  }

  last.into_array()
}

// Fails at the first partial result that fits neither its own type nor an i128.
fn Schedule.run<T: Factor>(self, arrays: [NamedArray<T>], fill: T?) -> Term<T> fails Problem {
  spec originals = tables_of(arrays, fill)
  proved require count_of(@matched()) > 0,
    @is_for(arrays.map(array => array.axes)),
    every array in arrays { @can_use(array, fill) }
  claim if fails {
    (fails :too_large and max(count_of(@kept), count_of(@matched())) > max_entries)
      or (fails :overflow and T.range() is not :unlimited)
  }

  claim if succeeds { identical(result.axes(), @kept) and result.suits_type() }
  claim if succeeds and T.range().is_exact() { result.table(none).has_totals(originals, @summed) }

  prove identical(originals.map(table => table.axes), arrays.map(array => array.axes))
  proof totals.apart(@kept, @summed)

  // A term is taken out as it's used, which frees it.
  var terms = @first_terms(arrays, fill)
  for step, (left, right) in @network.order {
    invariant terms.size == arrays.size + step and @can_use_all(terms, fill)
    invariant if T.range().is_exact() { @has_reached(step, tables_left(terms, fill), originals) }

    spec before = tables_left(terms, fill)
    left_term = terms[left].take() else panic("the order uses each term once")
    right_term = terms[right].take() else panic("the order uses each term once")
    product = @product_term(terms.size, left_term, right_term, fill)
    spec merged = product.table(fill)
    terms.push(product)
    proof if T.range().is_exact() { @take_step(step, before, merged, originals) }
  }

  spec finished = tables_left(terms, fill)
  last = terms[terms.size - 1].take() else panic("the order leaves the last term")
  answer = last.rearranged(@kept, fill)
  proof if T.range().is_exact() {
    @finish(finished, originals)
    merging.last_has_totals(finished, answer.table(none), originals, @summed)
  }

  answer
}

// Makes a term of each array.
fn Schedule.first_terms<T: Amount>(self, arrays: [NamedArray<T>], fill: T?) -> List<Term<T>?>
    fails Problem {
  spec originals = tables_of(arrays, fill)
  proved require count_of(@matched()) > 0,
    @is_for(arrays.map(array => array.axes)),
    every array in arrays { @can_use(array, fill) }
  claim if fails {
    (fails :too_large and count_of(@matched()) > max_entries)
      or (fails :overflow and T.range() is not :unlimited)
  }

  claim if succeeds { result.size == arrays.size and @can_use_all(result, fill) }
  claim if succeeds and T.range().is_exact() {
    @has_reached(0, tables_left(result, fill), originals)
  }

  prove identical(originals.map(table => table.axes), arrays.map(array => array.axes))
  proof merging.originals_stand(originals, @kept, @summed)
  var terms = List<Term<T>?>()
  for term, array in arrays {
    // The terms so far, with the arrays that are left, still give the same totals.
    invariant if T.range().is_exact() { @has_begun(tables_left(terms, fill), originals) }

    spec before = tables_left(terms, fill)
    first = @first_term(term, array, fill)
    spec merged = first.table(fill)
    terms.push(first)
    proof if T.range().is_exact() {
      @take_first_step(before, merged, originals)
      prove identical(tables_left(terms, fill), before + [merged])
    }
  }

  terms
}

// Sums an array over the axes that nothing else needs.
fn Schedule.first_term<T: Amount>(self, term: Int, array: NamedArray<T>, fill: T?) -> Term<T>
    fails Problem {
  proved require count_of(@matched()) > 0, @can_use(array, fill)
  proved require every name: Text {
    if @network.carries(term, name) { names_axis(array.axes, name) }
  }

  claim if fails {
    (fails :too_large and count_of(@matched()) > max_entries)
      or (fails :overflow and T.range() is not :unlimited)
  }

  claim if succeeds { @can_use_term(result, fill) }
  claim if succeeds {
    every name: Text {
      names_axis(result.axes(), name) == @network.carries(term, name)
    }
  }

  claim if succeeds and T.range().is_exact() {
    identical(result.table(fill), array.table(fill))
      or is_merge(result.table(fill), [array.table(fill)], @matched())
  }

  unneeded = @axes_where(array.axes, name => not @network.has_axis(term, name))

  if unneeded.is_empty() { return :own(array) }

  needed = @axes_of(term)
  proof {
    merging.both_selections(needed, unneeded, @matched())
    merging.selection_fits(needed + unneeded, @matched())
  }

  sums: Term<T> = :own(array.sum_then_fill(needed, unneeded, fill, total)) catch :overflow {
    :wide(array.sum_then_fill(needed, unneeded, fill, terms => total_as<T, i128>(terms)))
  }

  proof if T.range().is_exact() {
    merging.totals_are_merge(sums.table(fill), [array.table(fill)], unneeded, @matched())
  }

  sums
}

// Multiplies two terms, and sums over the axes that nothing else needs.
fn Schedule.product_term<T: Factor>(
  self,
  term: Int,
  left: Term<T>,
  right: Term<T>,
  fill: T?,
) -> Term<T> fails Problem {
  spec group = [left.table(fill), right.table(fill)]
  proved require count_of(@matched()) > 0, @can_use_term(left, fill), @can_use_term(right, fill)
  claim if fails {
    (fails :too_large and count_of(@matched()) > max_entries)
      or (fails :overflow and T.range() is not :unlimited)
  }

  claim if succeeds { @can_use_term(result, fill) }
  claim if succeeds {
    every name: Text {
      names_axis(result.axes(), name)
        == if names_axis(left.axes(), name) and names_axis(right.axes(), name) {
          @network.carries(term, name)
        } else {
          names_axis(left.axes(), name) or names_axis(right.axes(), name)
        }
    }
  }

  claim if succeeds and T.range().is_exact() { is_merge(result.table(fill), group, @matched()) }

  shared = @axes_where(left.axes(), name => right.has_axis(name))
  batch = shared.filter(axis => @network.has_axis(term, axis.name))
  depth = shared.filter(axis => not @network.has_axis(term, axis.name))
  rows = @axes_where(left.axes(), name => not right.has_axis(name))
  columns = @axes_where(right.axes(), name => not left.has_axis(name))

  proof {
    prove every name: Text {
      names_axis(shared, name) == (names_axis(left.axes(), name) and names_axis(right.axes(), name))
    }

    prove every name: Text {
      names_axis(batch, name) == (names_axis(shared, name) and @network.carries(term, name))
    }

    prove every name: Text {
      names_axis(depth, name) == (names_axis(shared, name) and not @network.carries(term, name))
    }

    prove every name: Text {
      names_axis(rows, name)
        == (names_axis(left.axes(), name) and not names_axis(right.axes(), name))
    }

    prove every name: Text {
      names_axis(columns, name)
        == (names_axis(right.axes(), name) and not names_axis(left.axes(), name))
    }

    prove is_selection(batch, @matched()) and is_selection(depth, @matched())
    three_selections(batch, rows, columns, @matched())
    three_selections(batch, rows, depth, @matched())
    three_selections(batch, depth, columns, @matched())
    prove left.covers(batch + rows + depth, fill) and right.covers(batch + depth + columns, fill)
  }

  product = matrix_product(left, right, fill, batch, rows, depth, columns)
  proof if T.range().is_exact() {
    merging.totals_are_merge(product.table(fill), group, depth, @matched())
  }

  product
}

fn Schedule.axes_of(self, term: Int) -> List<Axis> {
  claim is_selection(result, @matched())
  claim every name: Text {
    names_axis(result, name) == (names_axis(@matched(), name) and @network.carries(term, name))
  }

  @axes_named(@network.axes_of(term))
}

// Some of a term's axes, with their matched labels.
fn Schedule.axes_where(self, axes: [Axis], is_wanted: fn(Str) -> Bool) -> List<Axis> {
  claim is_selection(result, @matched())
  claim every name: Text {
    names_axis(result, name)
      == (names_axis(@matched(), name) and names_axis(axes, name) and is_wanted(name))
  }

  @axes_named(Set.of(names_of(axes)).filter(name => is_wanted(name)))
}

// Some of the matched axes. Those that are summed come in the order that their sums have to take.
fn Schedule.axes_named(self, names: Set<Text>) -> List<Axis> {
  claim is_selection(result, @matched())
  claim every name: Text {
    names_axis(result, name) == (names_axis(@matched(), name) and names.has(name))
  }

  places = names.keys().map(name => @places[name]).sorted()
  places.map(at => if at < @kept.size { @kept[at] } else { @summed[at - @kept.size] })
}
