# Notes

## Open questions about the spec
- **Whose order counts as "out of order"?** We take it to be the order of side effects. An operation
  without any may move, so `1 2 swap sub` is `sub(2, 1)` and needs no name. One whose results are
  never used is left out.
- **What about an operation that only reads state, or that can fail?** The spec has one flag, so the
  user has to declare it as having side effects, or it could be moved past a write, or left out.
- **Which operations may the way back use?** Duplicates, swaps and drops reach only the top two
  values, which isn't enough for every tree. So `pick` and `roll` are instructions too, both ways.

## Rules that must always hold
1. The trees compute what my code computed, whatever its inputs are.
2. Converting to trees and back leaves the same final stack for any input.
3. My operations with side effects run exactly once and in their original order, even when their
   results are dropped.
4. A duplicated result is computed once and named.
5. The trees expect exactly as many inputs as my code reaches for.
6. Trees that make no sense are refused, and never turned into code.
