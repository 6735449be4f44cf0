# Notes

## Open questions about the spec
- **What does "exactly the same result" mean when an integer overflows?** One order of
  multiplication can overflow where another doesn't. We take the result to be the true answer: it's
  returned if it fits the number type, and refused if it doesn't, whatever happened on the way.
- **Does "reordering never changes a value" cover floats?** We take it that it does, to the last
  bit. Only a different order of multiplication, or of the arrays in a product, may round differently.
- **Whose labels count in a product of three or more arrays?** All of them, at once. Matching them
  pair by pair would let a filled value depend on the order of multiplication.

## Rules that must always hold
1. Values meet only under the same axis names and labels, and a value is spread along each axis that
   its array doesn't have.
2. Reordering an array's axes or labels never changes the value that I find under any label, in it or
   in anything worked out from it.
3. A label that one array has and another lacks is refused, unless I chose to drop or fill it.
4. With integers, every order of multiplication gives exactly the same result.
5. An integer result is never wrapped or rounded to fit. It's the true answer, or it's refused.
6. A product of several arrays doesn't build a large array on the way when another order avoids it.
