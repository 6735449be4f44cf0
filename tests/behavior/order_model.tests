// A slow, plain model of what an order of multiplication costs, and its own search for the best.
import named_axes { NamedArray, plan }

// The size of an order's largest intermediate array, and its number of multiplications.
pub fn cost_of(arrays: [NamedArray<Int>], over: [Text], order: [(Int, Int)]) -> (Int, Int) {
  sizes = Map.of(arrays.flat_map(array => array.axes), axis => (axis.name, axis.size()))
  var groups = List.filled_by(arrays.size, at => [at].list()), peak = 0, work = 0
  for step, (left, right) in order {
    group = groups[left] + groups[right]
    work += size_of(
      sizes,
      axes_left(arrays, over, groups[left]).union(axes_left(arrays, over, groups[right])),
    )
    if step < order.size - 1 {
      peak = max(peak, size_of(sizes, axes_left(arrays, over, group)))
    }

    groups.push(group)
  }

  (peak, work)
}

pub fn planned_cost(arrays: [NamedArray<Int>], over: [Text]) -> (Int, Int) {
  cost_of(arrays, over, plan(arrays, over).steps.map(step => (step.left, step.right)))
}

// The axes of some arrays that can't be summed yet.
fn axes_left(arrays: [NamedArray<Int>], over: [Text], group: [Int]) -> Set<Text> {
  var inside = Set<Text>(), outside = Set<Text>()
  for at, array in arrays {
    edit side = if group.has(at) { inside } else { outside }
    for axis in array.axes { side.add(axis.name) }
  }

  inside.filter(name => outside.has(name) or not over.has(name))
}

fn size_of(sizes: Map<Text, Size>, names: Set<Text>) -> Int {
  var size = 1
  for name in names { size *= sizes[name] }
  size
}

// The best cost of any order, for more arrays than `all_orders` can list. It finds the least room
// that any order fits in, and then the least work in that room.
pub fn least_cost(arrays: [NamedArray<Int>], over: [Text]) -> (Int, Int) {
  sizes = Map.of(arrays.flat_map(array => array.axes), axis => (axis.name, axis.size()))

  // A group's number has a bit for each of its arrays.
  members = List.filled_by(arrays.size, at => at)
  axes = List.filled_by(
    1 << arrays.size,
    group => axes_left(arrays, over, members.filter(at => (group >> at) % 2 == 1)),
  )

  entries = axes.map(names => size_of(sizes, names))
  rooms = Set.of([0].list() + entries).keys().sorted()
  room = rooms[rooms.partition_point(tried => least_work(entries, tried, (_, _) => 0) is none)]
  work = least_work(entries, room, (left, right) => size_of(sizes, axes[left].union(axes[right])))
  (room, work else panic("some order fits"))
}

// The least work that multiplies all the arrays, or none if no order keeps each intermediate array
// within `room`. `entries` has the size of each group's product.
fn least_work(entries: [Int], room: Int, work_of: fn(Int, Int) -> Int) -> Int? {
  everything = entries.size - 1
  var least: List<Int?> =
    List.filled_by(entries.size, group => if group.count_ones() == 1 { 0 } else { none })
  var made = List<Int>()
  for group in 1..=everything {
    if least[group] is none and group < everything and entries[group] > room { continue }
    for left in made {
      if (left & group) != left { continue }
      if least[left] is some(a) and least[group - left] is some(b) {
        work = a + b + work_of(left, group - left)
        least[group] = min(work, least[group] else work)
      }
    }

    if least[group] is not none { made.push(group) }
  }

  least[everything]
}
