# Notes

## Open questions about the spec
None.

## Rules that must always hold
1. Values meet only under the same axis names and labels, and a value is spread along each axis that
   its array doesn't have.
2. Reordering an array's axes or labels never changes the value that I find under any label, in it or
   in anything worked out from it. Nor does reordering rows, or a roll-up's pairs. That covers floats,
   to the last bit, and the label of a largest or smallest value. Only a number type of my own may add
   repeated rows in the order given.
3. No row, label or pair is dropped, filled or merged unless I chose that, and each of those choices is
   separate. So a label that one array has and another lacks is refused, unless I chose to drop or fill
   it. The fill is never added to an entry that has rows.
4. A row with the wrong number of labels, a label that's picked twice and a label with two different
   groups are refused, whatever I chose. That goes for a label whose pairs would be dropped, too.
5. With integers or money, each value of a result is the true answer if that fits the number type, and
   is refused if it doesn't, whatever happened on the way. It's never wrapped or clamped, so every order
   of multiplication gives exactly the same result.
6. When I add up rows or roll up an axis, nothing is lost or counted twice. Each total is of just the
   rows or labels that belong to it, with any fill I chose. In any sum, an infinity or a NaN spreads to
   each total that it's a term of, and to no other.
7. An F32 total of `sum_over`, of rows, of a roll-up or of a product of up to ten arrays is off by at
   most one part in 100,000 of the sum of its terms' absolute values, however many they are. That takes
   finite values, and partial results that stay in the range of normal F32s.
8. An array that's built from another's rows and axes is equal to it.
9. No value along an axis is larger than its largest, or smaller than its smallest. Each of those is
   exactly the value that the array has under the label that comes with it, to a float's last bit. An
   axis with no labels has neither, so it's refused by name, even if another axis has no labels either.
10. A product of up to ten arrays doesn't build a large array on the way if another order avoids it. The
    smallest intermediate wins even when that's slower. A scalar, or an array with the same axes as
    another, doesn't count towards that limit, wherever I list it. Past ten arrays, though, an
    intermediate may always be as large as the largest array, and README.md says where the order may be
    poor.
11. Under a fill of zero, only the result of a product is filled out, whether an axis is kept or summed.
    That goes for integers, and for floats if all the values are finite. An infinity or a NaN that meets
    the fill still gives NaN, though the order of multiplication may decide whether it meets it.
12. The time that a product of many small arrays takes grows with their number, and not with its square,
    whatever labels and kept axes they have. That's unless they may be filled out, under another fill
    than zero or with a value that isn't finite. It goes for a plan too, unless an axis has no labels.
13. For a Decimal or an integer type of up to 64 bits, a call that overflows on the way takes at most ten
    times as long as the same on Ints that fit, so long as its partial results fit in an i128. Such a
    `sum_over` needs at most twice the memory of one that fits.
14. Building from rows, picking and rolling up take time and memory roughly by the rows, pairs and
    entries, and never by labels times groups.
15. Finding the largest or smallest along an axis takes about as long as summing over it, plus a copy
    of a label for each entry of the result.

## Other rules
- Names and labels are text, and are compared exactly, so "Tea" isn't "tea".
- A result's axes, and each axis's labels, are in the order in which they first appear in the operands.
  `==` on arrays compares those orders too.
- An axis may have no labels, as when `:drop` leaves none. A sum over it is zero.
- Under `:fill`, an entry that neither array has is worked out from the fill on both sides.
- The labels of all the arrays in a product are matched at once, and not pair by pair.
- Only another order of multiplication, or of the arrays in a product, may round a float differently.
- Summing over an axis that no array has, or naming one twice, is refused. So is a product of no arrays.
- An integer divided by zero is refused. Floats follow IEEE 754, and give an infinity or a NaN.
- If an F32 sum leaves its range on the way and comes back, it may be either infinite or finite.
- A caller's own number type is refused at the first partial result that doesn't fit, unless it gives
  `to_integer` and `from_integer`. Rule 5 only covers it if it does. Its fill of zero only leaves labels
  out of a product if it gives `to_integer`.
- A plan lists only products. Each operand is first summed over the axes that only it has, and may then
  be copied with its labels matched.
- A plan's sizes and order go by the labels that the product really multiplies. Those depend on whether
  the fill is zero and the values are finite, so `plan` only takes arrays of numbers. Its last step has
  the size of the result, once that's filled out.
- Past ten arrays, an axis with a single label is only left out of a plan's earlier steps if all of the
  arrays with that axis have the label.
- A plan lists its steps even if an axis with no labels leaves nothing to multiply. So it's refused if
  one of them would be too large, although `sum_product` gives zeros.
- A refusal counts rows from 0. A malformed row is named before any other fault in the rows.
- Rows with the same labels aren't refused as repeats if they're all dropped.
- In a roll-up, a group's fills are added together before its stored values. So a float may round
  differently than if the fills had been written out.
