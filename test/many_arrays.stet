// Multiplies 50,000 small arrays, linked in several ways. The work should only grow with their
// number, so each product takes about a second. If it grew with its square, one would take minutes.
import named_axes { Axis, NamedArray, sum_product }
import tasks

const count = 50_000
const limits = tasks.Limits { cpu: :total(20s), memory: 1 << 30 }

type Shape = apart | one_axis | star | chain | chain_with_common_axis | tree

fn link(number: Int) -> Axis { Axis("link {number}", ["a", "b"]) }

fn axes_of(shape: Shape, at: Int) -> List<Axis> {
  match shape {
    :apart => [link(at)]
    :one_axis => [link(0)]
    :star => [link(0), link(1 + at / 2)]
    :chain => [link(at), link(at + 1)]
    :chain_with_common_axis => [link(-1), link(at), link(at + 1)]
    :tree => [link(at / 2), link(at + 1)]
  }
}

// Each array is 2 under its first labels, or 1 after the tenth array, and is 0 elsewhere.
fn total(shape: Shape) -> Int {
  arrays = List.filled_by(count, at => {
    axes = axes_of(shape, at)
    first = if at < 10 { 2 } else { 1 }
    NamedArray(axes, List.filled_by(1 << axes.size, entry => if entry == 0 { first } else { 0 }))
  })

  names = Set.of(arrays.flat_map(array => array.axes.map(axis => axis.name)))
  sum_product(arrays, over: names.keys()).at([])
}

fn main() -> u8 {
  var status: u8 = 0
  for shape in Shape.all {
    answer = tasks.isolated(limits: limits, () => total(shape)) catch tasks.StopReport(report) {
      Log.line("{shape.name}: {report}")
      status = 1
      continue
    }

    if answer != 1024 { panic("the total is 2 to the tenth") }
  }

  status
}
