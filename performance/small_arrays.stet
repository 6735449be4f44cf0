// Times products of many small arrays in an optimized build. test/performance.sh runs this.
import named_axes { Axis, NamedArray, Problem, Unmatched, plan, sum_product }
import random { Rng }
import tasks { Limits }
import ./checking { require_that, within_limits }
import ./samples { starting_with }

fn require_in_time(title: Str, limit: Duration, is_right: fn() -> Bool fails Problem) {
  require_that(within_limits(title, Limits { cpu: :total(limit) }, is_right), "{title} is wrong")
}

fn by_product(labels: [Text], values: [Int]) -> NamedArray<Int> {
  NamedArray([Axis("product", labels)], values)
}

fn check_own_labels() {
  own = List.filled_by(50_000, at => "own {at}")
  arrays = own.map(label => by_product(["tea", label], [1, 5]))
  kept = by_product(["tea"] + own, [1] + List.filled(50_000, 0))
  require_in_time("a sum", 2s, () => sum_product(arrays, ["product"], :fill(0)).at([]) == 1)
  require_in_time("a product", 2s, () => sum_product(arrays, [], :fill(0)) == kept)
}

fn check_catalog() {
  catalog = by_product(List.filled_by(50_000, at => "{at}"), List.filled(50_000, 3))
  arrays = [catalog] + List.filled_by(2000, _ => by_product(["7", "49999"], [1, 1]))
  require_in_time("a catalog", 1s, () => sum_product(arrays, ["product"], :fill(0)).at([]) == 6)
}

fn check_own_versions() {
  versions = List.filled_by(50_000, at => Axis("version {at}", ["v1"]))
  arrays = versions.map(version => NamedArray([Axis("product", ["tea", "rum"]), version], [1, 1]))
  expected = NamedArray(versions, [2])
  require_in_time("kept versions", 5s, () => sum_product(arrays, ["product"]) == expected)
}

// How the arrays are linked. A chain that starts with a vector is multiplied from that end.
type Shape = apart | one_axis | star | chain | chain_from_vector | tree

fn links_of(shape: Shape, at: Int) -> List<Int> {
  match shape {
    :apart => [at]
    :one_axis => [0]
    :star => [0, 1 + at / 2]
    :chain => [at, at + 1]
    :chain_from_vector => if at == 0 { [0] } else { [at - 1, at] }
    :tree => [at / 2, at + 1]
  }
}

fn axis_names(arrays: [NamedArray<Int>]) -> List<Text> {
  Set.of(arrays.flat_map(array => array.axes.map(axis => axis.name))).keys()
}

// The work for 50,000 arrays should only grow with their number, so it takes about a second. If it
// grew with its square, it would take minutes.
fn check_linked(title: Str, links: fn(Int) -> List<Int>) {
  total = within_limits(title, Limits { cpu: :total(15s), memory: 1 << 30 }, () => {
    arrays = List.filled_by(50_000, at => {
      axes = links(at).map(link => Axis("link {link}", ["a", "b"]))
      starting_with(axes, if at < 10 { 2 } else { 1 })
    })

    sum_product(arrays, over: axis_names(arrays)).at([])
  })

  require_that(total == 1024, "{title} has the total {total}, and not 2 to the tenth")
}

// A drawn product has this many arrays, and takes up to a fifth of its limit. If the work grew with
// the square of their number, it would take twice the limit or more.
const count = 20_000
const drawn_limit = 3s

// Which labels an array has on each link, after "a".
type Labels = same | own | same_and_own | many_in_first_array

// Each array may also have a version axis, which is its own, or is shared with one other array.
type Versions = absent | own | shared_with_next | shared_far_apart

// A version axis has no labels, or "v1", or that and one of the array's own.
type VersionSize = Int where 0 <= it <= 2

data Product {
  shape: Shape,
  labels: Labels,
  versions: Versions,
  version_size: VersionSize,
  is_filled: Bool,
  keeps_a_link: Bool,
  keeps_versions: Bool,
}

fn random_product(edit rng: Rng) -> Product {
  Product {
    shape: Shape.all[rng.below(Shape.all.size)],
    labels: Labels.all[rng.below(Labels.all.size)],
    versions: Versions.all[rng.below(Versions.all.size)],
    version_size: [0, 1, 1, 1, 2, 2][rng.below(6)],
    keeps_versions: rng.below(4) > 0,
    is_filled: rng.below(3) > 0,
    keeps_a_link: rng.below(2) == 0,
  }
}

fn labels_of(labels: Labels, at: Int, link: Int) -> List<Text> {
  match labels {
    :own => ["a", "own {at}"]
    :same_and_own => ["a", "b", "own {at}"]
    :many_in_first_array if at == 0 and link == 0 => ["a", "b"] + List.filled_by(count, n => "{n}")
    :same | :many_in_first_array => ["a", "b"]
  }
}

fn Product.version(self, at: Int) -> Axis? {
  number = match @versions {
    :absent => return none
    :own => at
    :shared_with_next => at / 2
    :shared_far_apart => at % (count / 2)
  }

  labels: List<Text> = ["v1", "own {at}"]
  Axis("version {number}", labels[..@version_size])
}

// An array is 1 under its first labels, and 0 elsewhere. So is the product of them all.
fn Product.array(self, at: Int) -> NamedArray<Int> {
  var axes = links_of(@shape, at).map(link => Axis("link {link}", labels_of(@labels, at, link)))
  if @version(at) is some(version) { axes.push(version) }
  starting_with(axes, 1)
}

fn Product.keeps(self, name: Str) -> Bool {
  if name.starts_with("version") { @keeps_versions } else { @keeps_a_link and name == "link 0" }
}

// Whether the result would have thousands of axes with several labels.
fn Product.is_too_large(self) -> Bool {
  @keeps_versions
    and @version_size == 2
    and (@versions is :own or (@is_filled and @versions is not :absent))
}

fn Product.check(self) {
  arrays = List.filled_by(count, at => @array(at))
  over = axis_names(arrays).filter(name => not @keeps(name))
  unmatched: Unmatched<Int> = if @is_filled { :fill(0) } else { :drop }
  is_empty = @versions is not :absent and @version_size == 0
  require_in_time("{self}", drawn_limit, () => {
    product = sum_product(arrays, over, unmatched) catch :too_large { return @is_too_large() }
    values = product.values()
    if is_empty { values.sum() == 0 } else { values.first() == 1 and values.sum() == 1 }
  })

  // README.md gives no limit for a plan that has an axis with no labels.
  if is_empty { return }
  require_in_time("the plan of {self}", drawn_limit, () => {
    planned = plan(arrays, over, unmatched) catch :too_large { return @is_too_large() }
    planned.steps.size == count - 1 and not @is_too_large()
  })
}

fn main() {
  check_own_labels()
  check_catalog()
  check_own_versions()
  for shape in Shape.all { check_linked(shape.name, at => links_of(shape, at)) }
  check_linked("a chain with a common axis", at => [-1].list() + links_of(:chain, at))

  var rng = random.new(1)
  for _ in 0..60 { random_product(edit rng).check() }
}
