// Follows which axes each partial product has, as some arrays are multiplied two at a time. It only
// knows the axes' names and sizes, and nothing here depends on their order.
import ./axis { Axis, names_axis }
import ./problem { Problem }

// For each axis name, some of the terms that have it.
type Holders = Map<Text, Set<Int>>

// The terms are numbered from 0. The arrays come first, and each product takes the next number.
pub type Network {
  terms: List<TermState>,
  holders: Holders,  // For each axis, the available terms that have it.
  sizes: Map<Text, Size>,
  kept: Set<Text>,
  pub readonly order: List<(Int, Int)> = [],
  pub readonly operands: ProofOnly<List<List<Axis>>>,  // Each array's axes.
}
  claim @terms.size == @operands.size + @order.size and uses_terms_once(@order, @operands.size)
  claim every term, known in @terms {
    known.is_available == is_left(@order, @operands.size, @order.size, term)
  }

  claim @terms.count(term => term.is_available) == @terms.size - 2 * @order.size
  claim are_holders(@holders, @terms)
  claim all_are_needed(@terms, @kept)

  // No axis is summed while the result or another term needs it, in an array or in a product.
  claim every term in 0..@operands.size {
    every name: Text {
      has(@terms, term, name)
        == (names_axis(@operands[term], name)
          and (@kept.has(name) or is_elsewhere(@operands, term, name)))
    }
  }

  claim every step in 0..@order.size { is_sound_step(@terms, @kept, @order, step) }

// The names of a term's axes, and whether it's available, which it is until it's multiplied.
type TermState { axes: Set<Text>, is_available: Bool = true }

// `operands` has each array's axes. Once their labels are matched, those are `kept` or `summed`.
pub fn Network.new(operands: [List<Axis>], kept: [Axis], summed: [Axis]) -> Network {
  claim identical(result.operands, operands) and result.order.is_empty()
  claim every name: Text { result.is_kept(name) == names_axis(kept, name) }

  kept_names = name_set(kept)
  var owners = Holders()
  for term, axes in operands {
    invariant every name: Text {
      every other: Int {
        holds(owners, name, other) == (0 <= other < term and names_axis(operands[other], name))
      }
    }

    add_holder(edit owners, term, name_set(axes))
  }

  // An axis that only one array has is summed before that array is multiplied.
  var terms = List<TermState>(), holders = Holders()
  for term, axes in operands {
    invariant terms.size == term and are_holders(holders, terms)
    invariant every known in terms { known.is_available }
    invariant every done in 0..term {
      every name: Text {
        has(terms, done, name)
          == (names_axis(operands[done], name)
            and (kept_names.has(name) or is_elsewhere(operands, done, name)))
      }
    }

    needed =
      name_set(axes).filter(name => kept_names.has(name) or has_other(owners, name, term, term))
    add_holder(edit holders, term, needed)
    terms.push(TermState { axes: needed })
  }

  Network {
    terms,
    holders,
    sizes: Map.of(kept + summed, axis => (axis.name, axis.size())),
    kept: kept_names,
    operands: proof_only(operands),
  }
}

pub fn Network.is_available(self, term: Int) -> Bool {
  @terms.get(term) is some(found) and found.is_available
}

pub fn Network.available(self) -> List<Int> {
  List.filled_by(@terms.size, term => term).filter(term => @is_available(term))
}

pub fn Network.available_count(self) -> Int { @terms.size - 2 * @order.size }

pub fn Network.axes_of(self, term: Int) -> read Set<Text> { @terms[term].axes }

pub fn Network.has_axis(self, term: Int, name: Str) -> Bool {
  claim result == @carries(term, name)

  @terms[term].axes.has(name)
}

pub fn Network.axis_size(self, name: Str) -> Size { @sizes[name] }

pub fn Network.is_kept(self, name: Str) -> Bool { @kept.has(name) }

// The number of entries in an array with these axes. It saturates, since it's only used for
// ranking.
pub fn Network.size_of(self, axes: Set<Text>) -> Int {
  var size = 1
  for name in axes { size = size.saturating_mul(@sizes[name]) }
  size
}

pub fn Network.term_size(self, term: Int) -> Int { @size_of(@terms[term].axes) }

// The size of the largest product so far, or 0 if there are none.
pub fn Network.largest_product(self) -> Int {
  @terms.last_items(@order.size).map(term => @size_of(term.axes)).max() else 0
}

// How many available terms have an axis.
pub fn Network.holder_count(self, name: Str) -> Size { @holders[name].size }

// A product keeps the axes that another term or the result still needs, and sums the rest.
pub fn Network.product_axes(self, left: Int, right: Int) -> Set<Text> {
  claim every name: Text {
    result.has(name)
      == ((has(@terms, left, name) or has(@terms, right, name))
        and (@kept.has(name) or any other in 0..@terms.size {
          other != left
            and other != right
            and @terms[other].is_available
            and has(@terms, other, name)
        }))
  }

  both = @terms[left].axes.union(@terms[right].axes)
  axes = both.filter(name => @is_kept(name) or has_other(@holders, name, left, right))
  prove every name: Text {
    both.has(name) == (has(@terms, left, name) or has(@terms, right, name))
  }

  prove every name: Text {
    axes.has(name)
      == (both.has(name) and (@kept.has(name) or has_other(@holders, name, left, right)))
  }

  axes
}

// Replaces two terms with their product, and returns its number.
pub fn Network.multiply(edit self, left: Int, right: Int) -> ignorable Int {
  require left != right, @is_available(left), @is_available(right)
  claim @available_count() == (old self).available_count() - 1
  claim @order == old @order + [(left, right)]

  spec before = self
  (product, axes) = (@terms.size, @product_axes(left, right))
  remove_holder(edit @holders, left, @terms[left].axes)
  remove_holder(edit @holders, right, @terms[right].axes)
  add_holder(edit @holders, product, axes)
  @terms[left].is_available = false
  @terms[right].is_available = false
  @terms.push(TermState { axes })
  @order.push((left, right))

  prove every term in 0..product {
    every name: Text { has(@terms, term, name) == has(before.terms, term, name) }
  }

  prove every step in 0..before.order.size { is_sound_step(@terms, @kept, @order, step) }
  prove is_sound_step(@terms, @kept, @order, before.order.size)
  product
}

// Multiplies the terms in the given order.
pub fn Network.follow(edit self, order: [(Int, Int)]) {
  proved require @order.is_empty(), is_valid_order(order, @operands.size)
  claim @order == order

  for (left, right) in order { @multiply(left, right) }
}

// Refuses an order unless it multiplies `count` arrays down to one term.
pub fn check_order(order: [(Int, Int)], count: Size) fails Problem {
  claim succeeds == is_valid_order(order, count)

  if order.size != count - 1 { fail :invalid_order }
  var is_unused = List.filled(count, true)
  for step, (left, right) in order {
    invariant is_unused.size == count + step and uses_terms_once(order[..step], count)
    invariant every term, unused in is_unused { unused == is_left(order, count, step, term) }

    if left == right or is_unused.get(left) != true or is_unused.get(right) != true {
      fail :invalid_order
    }

    is_unused[left] = false
    is_unused[right] = false
    is_unused.push(true)
  }
}

fn name_set(axes: [Axis]) -> Set<Text> {
  claim every name: Text { result.has(name) == names_axis(axes, name) }

  Set.of(axes.map(axis => axis.name))
}

// Whether some term besides these two has an axis.
fn has_other(holders: Holders, name: Str, left: Int, right: Int) -> Bool {
  claim result == any term: Int {
    term != left and term != right and holds(holders, name, term)
  }

  holders.get(name) is some(terms) and terms.any(term => term != left and term != right)
}

fn add_holder(edit holders: Holders, term: Int, names: Set<Text>) {
  claim every name: Text {
    every other: Int {
      holds(holders, name, other)
        == (holds(old holders, name, other) or (other == term and names.has(name)))
    }
  }

  for name in names {
    invariant every known: Text {
      every other: Int {
        holds(holders, known, other)
          == (holds(old holders, known, other)
            or (other == term and names.has(known) and not _rest.has(known)))
      }
    }

    holders.get_or_insert(name, Set()).add(term)
  }
}

fn remove_holder(edit holders: Holders, term: Int, names: Set<Text>) {
  claim every name: Text {
    every other: Int {
      holds(holders, name, other)
        == (holds(old holders, name, other) and not (other == term and names.has(name)))
    }
  }

  for name in names {
    invariant every known: Text {
      every other: Int {
        holds(holders, known, other)
          == (holds(old holders, known, other)
            and not (other == term and names.has(known) and not _rest.has(known)))
      }
    }

    holders[name].swap_remove(term)
  }
}

// Whether an order multiplies `count` arrays down to one term.
pub spec fn is_valid_order(order: [(Int, Int)], count: Int) -> Bool {
  order.size == count - 1 and uses_terms_once(order, count)
}

pub spec fn uses_terms_once(order: [(Int, Int)], count: Int) -> Bool {
  every step, pair in order {
    pair.0 != pair.1 and is_left(order, count, step, pair.0) and is_left(order, count, step, pair.1)
  }
}

// Whether a term has been made, and hasn't been used, after some steps of an order.
pub spec fn is_left(order: [(Int, Int)], count: Int, steps: Int, term: Int) -> Bool {
  0 <= term < count + steps
    and every step in 0..min(steps, order.size) { order[step].0 != term and order[step].1 != term }
}

// Whether some other array has an axis.
pub spec fn is_elsewhere(operands: [List<Axis>], term: Int, name: Str) -> Bool {
  any other in 0..operands.size { other != term and names_axis(operands[other], name) }
}

// Like `has_axis`, for any number.
pub spec fn Network.carries(self, term: Int, name: Str) -> Bool { has(@terms, term, name) }

spec fn has(terms: [TermState], term: Int, name: Str) -> Bool {
  0 <= term < terms.size and terms[term].axes.has(name)
}

spec fn holds(holders: Holders, name: Str, term: Int) -> Bool {
  holders.get(name) is some(terms) and terms.has(term)
}

spec fn are_holders(holders: Holders, terms: [TermState]) -> Bool {
  every name: Text {
    every term: Int {
      holds(holders, name, term) == (has(terms, term, name) and terms[term].is_available)
    }
  }
}

// An available term only has axes that the result or another available term needs.
spec fn all_are_needed(terms: [TermState], kept: Set<Text>) -> Bool {
  every term in 0..terms.size {
    every name: Text {
      if terms[term].is_available and has(terms, term, name) and not kept.has(name) {
        any other in 0..terms.size {
          other != term and terms[other].is_available and has(terms, other, name)
        }
      }
    }
  }
}

// A product has its factors' axes, apart from some that they share and that nothing else needs.
spec fn is_sound_step(terms: [TermState], kept: Set<Text>, order: [(Int, Int)], step: Int) -> Bool {
  if not (0 <= step < order.size) { return false }
  (left, right) = order[step]
  count = terms.size - order.size
  every name: Text {
    if has(terms, count + step, name) {
      has(terms, left, name) or has(terms, right, name)
    } else if has(terms, left, name) or has(terms, right, name) {
      has(terms, left, name)
        and has(terms, right, name)
        and not kept.has(name)
        and every other in 0..count + step {
          if is_left(order, count, step, other) and has(terms, other, name) {
            other == left or other == right
          }
        }
    } else {
      true
    }
  }
}
