// Follows which axes each partial product has, as some arrays are multiplied two at a time. It only
// knows the axes' names and sizes, and nothing here depends on their order.
import ./axis { Axis }
import ./problem { Problem }

// The terms are numbered from 0. The arrays come first, and each product takes the next number.
pub type Network {
  terms: List<Term>,
  holders: Map<Text, Set<Int>>,  // For each axis, the available terms that have it.
  sizes: Map<Text, Size>,
  kept: Set<Text>,
  pub readonly order: List<(Int, Int)> = [],
}

// A term is available until it's multiplied.
type Term { axes: Set<Text>, is_available: Bool = true }

// `operands` has each array's axes. Once their labels are matched, those are `kept` or `summed`.
pub fn Network.new(operands: [List<Axis>], kept: [Axis], summed: [Axis]) -> Network {
  var network = Network {
    terms: [],
    holders: Map(),
    sizes: Map.of(kept + summed, axis => (axis.name, axis.size())),
    kept: Set.of(kept.map(axis => axis.name)),
  }

  var counts = Map<Text, Int>()
  for axis in operands.flatten() { counts.increment(axis.name) }

  // An axis that only one array has is summed before that array is multiplied.
  for axes in operands {
    names = axes.map(axis => axis.name).filter(name => network.is_kept(name) or counts[name] > 1)
    network.add_term(Set.of(names))
  }

  network
}

pub fn Network.is_available(self, term: Int) -> Bool {
  @terms.get(term) is some(found) and found.is_available
}

pub fn Network.available(self) -> List<Int> {
  List.filled_by(@terms.size, term => term).filter(term => @is_available(term))
}

pub fn Network.available_count(self) -> Int { @terms.size - 2 * @order.size }

pub fn Network.axes_of(self, term: Int) -> read Set<Text> { @terms[term].axes }

pub fn Network.has_axis(self, term: Int, name: Str) -> Bool { @terms[term].axes.has(name) }

pub fn Network.axis_size(self, name: Str) -> Size { @sizes[name] }

pub fn Network.is_kept(self, name: Str) -> Bool { @kept.has(name) }

// The number of entries in an array with these axes. It saturates, since it's only used for
// ranking.
pub fn Network.size_of(self, axes: Set<Text>) -> Int {
  var size = 1
  for name in axes { size = size.saturating_mul(@sizes[name]) }
  size
}

// The available terms that have any of this one's axes.
pub fn Network.neighbors(self, term: Int) -> Set<Int> {
  var found = Set<Int>()
  for name in @terms[term].axes { found.add_all(@holders[name]) }
  found
}

// A product keeps the axes that another term or the result still needs, and sums the rest.
pub fn Network.product_axes(self, left: Int, right: Int) -> Set<Text> {
  @terms[left].axes.union(@terms[right].axes).filter(name => {
    @is_kept(name) or @holders[name].any(term => term != left and term != right)
  })
}

// Replaces two terms with their product, and returns its number.
pub fn Network.multiply(edit self, left: Int, right: Int) -> ignorable Int {
  require left != right, @is_available(left), @is_available(right)
  claim @available_count() == (old self).available_count() - 1

  axes = @product_axes(left, right)
  for term in [left, right] {
    @terms[term].is_available = false
    for name in @terms[term].axes { @holders[name].swap_remove(term) }
  }

  @order.push((left, right))
  @add_term(axes)
}

// Multiplies the terms in the given order, which has to leave just one.
pub fn Network.follow(edit self, order: [(Int, Int)]) fails Problem {
  if order.size != @available_count() - 1 { fail :invalid_order }
  for (left, right) in order {
    if left == right or not @is_available(left) or not @is_available(right) { fail :invalid_order }
    @multiply(left, right)
  }
}

fn Network.add_term(edit self, take axes: Set<Text>) -> ignorable Int {
  term = @terms.size
  for name in axes { @holders.get_or_insert(name, Set()).add(term) }
  @terms.push(Term { axes })
  term
}
