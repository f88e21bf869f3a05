# Notes

## Open questions about the spec
None.

## Rules that must always hold
Each rule about code holds with registers or without.
1. Converting code to trees, or trees to code, leaves the same final stack for any input.
2. My operations with side effects run exactly once and in their original order, even when their
   results are dropped.
3. Nothing is computed twice. A duplicated result is computed once and named, and new code makes
   just the calls that its trees make, in their order.
4. The trees expect exactly as many inputs as my code reaches for.
5. The trees are never nested deeper than I asked for.
6. Trees that make no sense are refused, and never turned into code. All others are accepted, up to
   1,000 calls deep, unless my machine has fewer registers than are enough, as README.md counts
   them.
7. Code for my machine uses only the shuffles, depths and registers that I said it has, and never
   loads a register before storing to it.
8. Leaving out stores and loads never makes the code longer.
9. Plain code never moves the inputs that begin the results in order.
10. Code fits a stack with room for the number of values that I'm told, and overflows any smaller
    one.
11. A conversion's time keeps in step with the number of instructions and values, whatever the shape
    of my code. A huge register number, or a huge count of registers, costs no more than a small
    one.
12. Opening code as trees, or counting its inputs or values, asks for each instruction's signature
    just once.
13. Whatever is saved without a failure reads back equal, if my operations do.

## Other rules
- "A few" names needn't be the fewest. `read key add tick` names both reads, where naming their sum
  would do.
- A duplicated literal is named like any other result. A copy doesn't count as a use if it's only
  dropped, goes to an operation that's left out, or is stored and never loaded.
- `to_trees` numbers temporaries from 0. `to_code` accepts any numbers, but each may be defined only
  once.
- `to_code` runs every statement that it's given, even an unused one without side effects.
- An input only stays in place if the result is written as that input. A hand-built `t0 = in0` and
  `return t0` doesn't count.
- A store and its load stay if the register is loaded again before the next store to it. That goes
  by the instructions alone, and not by whether an older value there happens to be equal.
- A load before any store is refused even if its value is never used, and before any memory is taken
  for the code's inputs.
- The count of values leaves out any room that an operation needs while it runs, such as a word for
  its body.
- A constant is printed without parentheses, unless it would look like a temporary or an input. So a
  variable that's called `t0` or `in0` is printed as `t0()` or `in0()`.
- Comparing trees by `==` can overflow the call stack if they're far more than 1,000 calls deep.
- A new case of `Instruction` or `Problem` would stop a program's `match` from building, so code
  with registers has a type and calls of its own.
- Code and trees are saved under the names of their types' cases and fields, so renaming one would
  stop saved formulas from opening.
