import named_axes { NamedArray }
import ./samples { numbered, sales, vector }

test "an array prints as a table, with its last axis across" {
  expect "{sales()}" == """
            product
    region      tea  coffee  cocoa
    north         1       2      3
    south         4       5      6
    """
}

test "each row has a label for every other axis" {
  cube = NamedArray([numbered("x", 2), numbered("y", 2), numbered("z", 1)], [1, 2, 3, 40])
  expect "{cube}" == """
           z
    x  y   0
    0  0   1
    0  1   2
    1  0   3
    1  1  40
    """
}

test "arrays with one axis, with none and with no entries print too" {
  expect "{vector("x", ["a", "b"], [1.5, 2.0])}" == "  x\n  a  b\n1.5  2"
  expect "{NamedArray.scalar(7)}" == "7"
  expect "{NamedArray<Int>.new([numbered("x", 2), numbered("y", 0)], [])}"
    == "empty: x (2) by y (0)"
}
