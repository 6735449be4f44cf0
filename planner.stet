// Picks an order of multiplication that keeps the intermediate arrays small.
import ./network { Network }
import ./search { Link, best_splits }

// The search takes about three times as long for each further term, and a few milliseconds for ten.
pub const most_terms_to_search = 10

// Two terms that share an axis. The pair whose fields are least, in this order, is multiplied
// first. Ties go by the terms' numbers, so that the order of their axes has no say.
data Pair { crowding: Int, size: Int, left: Int, right: Int }

Pair is Ordered

// The pairs to choose from, and for each axis, the size and the number of each term that has it. A
// term that's been multiplied is skipped when it comes up. The others' sizes don't change, and nor
// do their products'.
data Candidates { pairs: Heap<Pair> = Heap(), holders: Map<Text, Heap<(Int, Int)>> = Map() }

// Multiplies all of a network's terms. If there are too many to search for the best order, it first
// takes the products that can do no harm, and then small ones until there are few enough.
pub fn multiply_all(edit network: Network) {
  if network.available_count() > most_terms_to_search {
    multiply_alike(edit network)
    multiply_scalar(edit network)
  }

  multiply_neighbors(edit network)
  multiply_smallest(edit network)

  terms = network.available()
  splits = best_splits(terms.size, links_of(network, terms), room: network.largest_product())
  _ = multiply_subset(edit network, terms, splits, splits.size - 1)
}

// Leaves no two terms with the same axes. Their product is no larger than they are, and makes no
// later one larger. It joins the back of the queue, so that unlimited integers grow evenly.
fn multiply_alike(edit network: Network) {
  var queue = Deque.of(network.available()), waiting = Map<List<Text>, Int>()
  while queue.pop_front() is some(term) {
    decreases (network.available_count(), queue.size)

    names = network.axes_of(term).keys().sorted()
    if waiting.swap_remove(names) is some(other) {
      queue.push_back(network.multiply(other, term))
    } else {
      waiting[names] = term
    }
  }
}

// The scalars are one term by now. It goes into the smallest of the others, whose axes stay.
fn multiply_scalar(edit network: Network) {
  terms = network.available()
  scalar = terms.first_where(term => network.axes_of(term).is_empty()) else return
  others = terms.filter(term => term != scalar)
  if others.min_by(term => network.term_size(term)) is some(smallest) {
    network.multiply(scalar, smallest)
  }
}

// Pairs that share an axis go first. The product of two that don't may be small, but it only makes
// later ones larger.
fn multiply_neighbors(edit network: Network) {
  claim terminates

  if network.available_count() <= most_terms_to_search { return }

  var candidates = Candidates {}
  for term in network.available() { candidates.add(network, term) }
  while network.available_count() > most_terms_to_search {
    decreases (network.available_count(), candidates.pairs.size)

    Pair { left, right, .. } = candidates.pairs.pop(is_less) else break
    if network.is_available(left) and network.is_available(right) {
      product = network.multiply(left, right)
      candidates.add(network, product)
    }
  }
}

// Adds a term, and a new pair for each of its axes. Only the two smallest terms that have an axis
// are tried, since a thousand on one axis would make half a million pairs.
fn Candidates.add(edit self, network: Network, term: Int) {
  size = network.term_size(term)
  for name in network.axes_of(term) {
    edit holders = @holders.get_or_insert(name, Heap())
    holders.push((size, term), is_less)
    if smallest_two(edit holders, network) is some((a, b)) {
      @pairs.push(pair_along(network, name, min(a, b), max(a, b)), is_less)
    }
  }
}

// The two smallest terms that are still available, which stay in the heap.
fn smallest_two(edit terms: Heap<(Int, Int)>, network: Network) -> (Int, Int)? {
  var found = List<(Int, Int)>()
  while found.size < 2 {
    decreases terms.size

    (size, term) = terms.pop(is_less) else break
    if network.is_available(term) { found.push((size, term)) }
  }

  for one in found { terms.push(one, is_less) }
  if found is [(_, a), (_, b)] { (a, b) } else { none }
}

// A product that's no larger than one of its factors goes first. The others wait for longer the
// more terms have their axis. Two terms that only share a crowded one, such as the scenario that
// every array has, are no better a pair than two that share nothing.
fn pair_along(network: Network, name: Str, left: Int, right: Int) -> Pair {
  size = network.size_of(network.product_axes(left, right))
  grows = size > max(network.term_size(left), network.term_size(right))
  crowding = if grows { max(network.holder_count(name), most_terms_to_search) } else { 0 }
  Pair { crowding, size, left, right }
}

// This is for terms that share no axes.
fn multiply_smallest(edit network: Network) {
  by_size = network.available().map(term => (network.term_size(term), term))
  var terms = Heap.of(by_size, is_less)
  while terms.size > most_terms_to_search {
    (_, left) = terms.pop(is_less) else panic("there are several terms")
    (_, right) = terms.pop(is_less) else panic("there are several terms")
    product = network.multiply(left, right)
    terms.push((network.term_size(product), product), is_less)
  }
}

fn links_of(network: Network, terms: [Int]) -> List<Link> {
  var holders = Map<Text, Int>()
  for bit, term in terms {
    for name in network.axes_of(term) { holders.get_or_insert(name, 0) |= 1 << bit }
  }

  holders.map((name, subset) => Link {
    size: network.axis_size(name),
    holders: subset,
    is_kept: network.is_kept(name),
  })
}

// Returns the number of the subset's product.
fn multiply_subset(edit network: Network, terms: [Int], splits: [Int], subset: Int) -> Int {
  decreases subset

  if subset.count_ones() == 1 { return terms[subset.trailing_zeros()] }
  split = splits[subset]
  if not (0 < split < subset) { panic("a split leaves terms on both sides") }

  // allow(deep-input): each call has fewer terms, and the first has at most `most_terms_to_search`.
  left = multiply_subset(edit network, terms, splits, split)
  right = multiply_subset(edit network, terms, splits, subset - split)
  network.multiply(left, right)
}

fn is_less<T: Ordered>(a: T, b: T) -> Bool { a < b }
