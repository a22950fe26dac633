# Notes

## Open questions about the spec
- **What happens to the other probabilities when one of them moves?** They keep their proportions,
  whether they were written or filled in. If they're all 0, they share equally.
- **Does a rejected event stop the whole tree?** Yes, since nothing to its left has a value. Every
  rejected event is named, and the other trees in the file are still worked out.
- **Whose is a bare number that's below one branch and above another?** It's the lower branch's
  probability if it's from 0 to 1, that branch leaves a circle, and it has no other probability.
  Otherwise it's the upper branch's cost. A `%`, a currency sign or the word `cost` settles it.
- **Does a branch's value include costs that were paid to its left?** No. It's the value of what
  follows, less the branch's own cost.

## Rules that must always hold
1. The probabilities that leave a chance event add up to exactly one, or the event is rejected. A
   single missing one is filled in, and one that I wrote is never changed.
2. Each cost is charged once along any path that crosses it, and on no other path.
3. An option is marked exactly when no other option is worth more. So equal options are both marked,
   whatever their order on the page.
4. No rounding ever decides anything.
5. Every figure that I drew goes to its own branch, or I'm told where it is. None is dropped.
6. A choice holds until an estimate reaches the flip point that I'm shown, and changes there. An
   estimate with no flip point can't change the choice on its own.
