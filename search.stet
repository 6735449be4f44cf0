// Finds the best order in which to multiply a few terms, by trying every way to split each subset
// of them in two. A subset is a number with a bit for each of its terms.
//
// Sizes and costs saturate. They only rank the orders, and one that large could never be run.

// An axis, and the subset of the terms that have it.
pub data Link { size: Size, holders: Int, is_kept: Bool }

// `peak` is the size of the largest intermediate array, and `work` is the number of
// multiplications.
data Choice { peak: Int, work: Int, left: Int }

// For each subset of several terms, returns the part of it that's the left factor of its product.
// The order has the smallest peak, and of those that do, takes the least work. No peak counts as
// less than `room`, which earlier products have already needed.
pub fn best_splits(count: Size, links: [Link], room: Int) -> List<Int> {
  // Where one part of the work sets the peak, the others can use that much room to save work. So a
  // second search counts every smaller array as being that large.
  first = search(count, links, least_peak: room)
  search(count, links, least_peak: first[first.size - 1].peak).map(choice => choice.left)
}

fn search(count: Size, links: [Link], least_peak: Int) -> List<Choice> {
  everything = (1 << count) - 1
  var best = List.filled(everything + 1, Choice { peak: least_peak, work: 0, left: 0 })
  for subset in 1..=everything {
    if subset.count_ones() == 1 { continue }

    // The result is the same in every order, so it doesn't count toward the peak.
    size = if subset == everything { 0 } else { size_where(links, link => link.outlasts(subset)) }
    var left = (subset - 1) & subset, chosen: Choice? = none
    while left > 0 {
      right = subset ^ left
      if left < right {
        work = size_where(links, link => link.outlasts(left) or link.outlasts(right))
        choice = Choice {
          peak: max(size, max(best[left].peak, best[right].peak)),
          work: work.saturating_add(best[left].work).saturating_add(best[right].work),
          left,
        }

        if chosen is not some(other) or choice.beats(other) { chosen = choice }
      }

      left = (left - 1) & subset
    }

    best[subset] = chosen else panic("several terms can always be split in two")
  }

  best
}

fn Choice.beats(self, other: Choice) -> Bool { (@peak, @work) < (other.peak, other.work) }

// Whether the product of a subset has this axis.
fn Link.outlasts(self, subset: Int) -> Bool {
  (@holders & subset) != 0 and (@is_kept or (@holders & ~subset) != 0)
}

fn size_where(links: [Link], has_axis: fn(Link) -> Bool) -> Int {
  var size = 1
  for link in links {
    if has_axis(link) { size = size.saturating_mul(link.size) }
  }

  size
}
