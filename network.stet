// Follows which axes each partial product has, as some arrays are multiplied two at a time. It only
// knows the axes' names and sizes, and nothing here depends on their order.
import ./axis { Axis }
import ./problem { Problem }

// The terms are numbered from 0. The arrays come first, and each product takes the next number.
pub type Network { terms: List<Term>, holders: Map<Text, Int> }

type Term { axes: Set<Text>, is_used: Bool = false }

// `operands` has each array's axes. The result has the `kept` axes, and the others are summed.
pub fn Network.new(operands: [List<Axis>], kept: [Axis]) -> Network {
  // The result counts as a holder of its axes. So an axis can be summed once it has a single
  // holder.
  var holders = Map<Text, Int>()
  for axis in operands.flatten() + kept { holders.increment(axis.name) }

  // An axis that only one array has is summed before that array is multiplied.
  terms = operands.map(axes => Term {
    axes: Set.of(axes.map(axis => axis.name).filter(name => holders[name] > 1)),
  })

  Network { terms, holders }
}

pub fn Network.has_axis(self, term: Int, name: Str) -> Bool { @terms[term].axes.has(name) }

// Multiplies the terms in the given order, which has to leave just one.
pub fn Network.follow(edit self, order: [(Int, Int)]) fails Problem {
  if order.size != @terms.size - 1 { fail :invalid_order }
  for (left, right) in order {
    if left == right or not @is_available(left) or not @is_available(right) { fail :invalid_order }
    @multiply(left, right)
  }
}

fn Network.is_available(self, term: Int) -> Bool {
  @terms.get(term) is some(found) and not found.is_used
}

// Replaces two terms with their product, and returns its number.
pub fn Network.multiply(edit self, left: Int, right: Int) -> ignorable Int {
  axes = @product_axes(left, right)
  for name in axes { @holders[name] += 1 }
  for term in [left, right] {
    @terms[term].is_used = true
    for name in @terms[term].axes { @holders[name] -= 1 }
  }

  @terms.push(Term { axes })
  @terms.size - 1
}

// A product keeps the axes that another term or the result still needs, and sums the rest.
fn Network.product_axes(self, left: Int, right: Int) -> Set<Text> {
  @terms[left].axes.union(@terms[right].axes).filter(name => {
    @holders[name] > Int(@has_axis(left, name)) + Int(@has_axis(right, name))
  })
}
