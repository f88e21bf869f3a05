# Notes

## Open questions about the spec
- **Whose order counts as "out of order"?** We take it to be the order of side effects. An operation
  without any may move, so `1 2 swap sub` is `sub(2, 1)` and needs no name. One whose results are
  never used is left out.
- **What about an operation that only reads state, or that can fail?** The spec has one flag, so the
  user has to declare it as having side effects, or it could be moved past a write, or left out.
- **Which operations may the way back use?** Duplicates, swaps and drops reach only the top two
  values, which isn't enough for every tree. So `pick` and `roll` are instructions too, both ways.
- **Should there be a limit on inputs?** The spec gives none, so there is none, and `to_trees`
  panics on a `pick` or a `roll` so deep that the inputs don't fit in memory. `inputs_needed` lets a
  caller refuse such code first. Nor is there a limit on how many values an operation gives, or on
  the `input_count` of hand-built trees. A trillion of either runs out of memory, and
  `inputs_needed` doesn't warn of the first. The alternative is a limit that the caller sets, which
  would make `to_trees` a call that can fail.
- **Does "a few" temporaries mean the fewest?** We take it to mean that no name could be replaced by
  its expression. So `read key add tick` names both reads, and adds them after `tick()`. Naming just
  their sum would take one name, but would need a search over where to put each statement.

## Rules that must always hold
1. The trees compute what my code computed, whatever its inputs are.
2. Converting to trees and back leaves the same final stack for any input.
3. My operations with side effects run exactly once and in their original order, even when their
   results are dropped.
4. A duplicated result is computed once and named.
5. The trees expect exactly as many inputs as my code reaches for.
6. Trees that make no sense are refused, and never turned into code. All others are accepted, up to
   1,000 calls deep.
7. The trees are never nested deeper than I asked for.
8. A conversion's time keeps in step with the number of instructions and values, whatever the shape
   of my code.

## Other rules
- An input is never given a temporary, even if it's duplicated, since it has a name already.
- A duplicated literal is named like any other result. A copy that's only dropped doesn't count as a
  use, and nor does one that only goes to an operation that's left out.
- `to_trees` numbers temporaries from 0, in the order that they're defined. `to_code` accepts any
  numbers, but each may be defined only once.
- `to_code` runs every statement that it's given, even an unused one without side effects.
- `to_code` refuses calls that are nested more than 1,000 deep. Deeper trees can still be printed,
  but comparing ones that are far deeper by `==` can overflow the stack.
- The code from `to_code` may need fewer inputs than the original: `swap swap` comes back empty.
- A constant is printed without parentheses, unless it would look like a temporary or an input. So a
  variable that's called `t0` or `in0` is printed as `t0()` or `in0()`.
