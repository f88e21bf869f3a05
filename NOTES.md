# Notes

## Open questions about the spec
None.

## Rules that must always hold
1. The trees compute what my code computed, whatever its inputs are.
2. Converting to trees and back leaves the same final stack for any input.
3. My operations with side effects run exactly once and in their original order, even when their
   results are dropped.
4. A duplicated result is computed once and named.
5. The trees expect exactly as many inputs as my code reaches for.
6. Trees that make no sense are refused, and never turned into code. All others are accepted, up to
   1,000 calls deep, unless my machine has too few registers for them.
7. The trees are never nested deeper than I asked for.
8. A conversion's time keeps in step with the number of instructions and values, whatever the shape
   of my code. A huge register number, or a huge count of registers, costs no more than a small one.
9. Code for my machine uses only the shuffles, depths and registers that I said it has, and never
   loads a register before storing to it.
10. To and from code with registers, the final stack is the same for any input, side effects run
    exactly once and in order, and nothing is computed twice.
11. Valid trees are never refused when I have enough registers. To find what's enough, count the
    inputs and temporaries that already exist and will still be used, at the start and after each
    statement, and take the largest count.
12. Leaving out stores and loads never makes the code longer, and it calls the same operations in
    the same order.
13. Trees that would get code for a machine with every store and load left in still get code for it.
14. Code fits a stack with room for the number of values that I'm told, and overflows any smaller
    one.
15. Plain code never moves the inputs that begin the results in order.
16. Opening code as trees, or counting its inputs or values, asks for each instruction's signature
    just once, with or without registers.
17. Whatever is saved without a failure reads back equal, if my operations do.

## Other rules
- "Out of order" means the order of side effects. An operation without any may move, so
  `1 2 swap sub` is `sub(2, 1)` and needs no name.
- There's no limit on inputs, or on how many values an operation gives. A trillion of either runs
  out of memory, and `inputs_needed` warns only of the first.
- "A few" names needn't be the fewest. No name could be replaced by its expression, but
  `read key add tick` names both reads, where naming their sum would do.
- An input is never given a temporary, even if it's duplicated, since it has a name already.
- A duplicated literal is named like any other result. A copy that's only dropped doesn't count as a
  use, and nor does one that only goes to an operation that's left out.
- `to_trees` numbers temporaries from 0, in the order that they're defined. `to_code` accepts any
  numbers, but each may be defined only once.
- `to_code` runs every statement that it's given, even an unused one without side effects.
- `to_code` refuses calls that are nested more than 1,000 deep. Deeper trees can still be printed,
  but comparing ones that are far deeper by `==` can overflow the stack.
- The code from `to_code` may need fewer inputs than the original: `swap swap` comes back empty.
- An input only stays in place if the result is written as that input. A hand-built `t0 = in0` and
  `return t0` doesn't count.
- A constant is printed without parentheses, unless it would look like a temporary or an input. So a
  variable that's called `t0` or `in0` is printed as `t0()` or `in0()`.
- Trees that `to_code` refuses are refused for the same reason on every machine, before its
  registers are counted.
- A machine gets the code from `to_code` if it has every shuffle in it, as it's spelled there. So
  allowing `pick` doesn't allow `dup`, and a `dup` isn't rewritten as `pick(0)`.
- Otherwise the code has no shuffle but `drop`, and stores each input and temporary that's used,
  once at most. A `store(n)` that's followed at once by that value's only `load(n)` is left out with
  it, and so is each such pair that this brings together. The other instructions keep their order
  and their register numbers.
- A store and its load stay if the register is loaded again before the next store to it. That goes
  by the instructions alone, and not by whether an older value there happens to be equal.
- A machine gets that shorter code if it has every register that the code names, even with fewer
  than are enough. Any other machine is refused, with the number that's enough, which may be more
  than the code takes.
- The shorter code may reach for fewer inputs than the trees have.
- Stores and loads vanish from trees as shuffles do, and never cause a name by themselves. A value
  that's stored and never loaded counts as dropped, and what's left in a register is no result.
- A store takes one value from the stack, which counts toward the inputs.
- Code that loads a register before any store to it is refused at the first such load, even if the
  value is never used. That's checked before any memory is taken for its inputs, and before any
  signature is asked for.
- Counting the inputs or the values doesn't refuse such a load, which pushes one value like any
  other.
- Values are counted between instructions. Any room that an operation needs while it runs, such as a
  word for its body, isn't counted.
- `Instruction` and `Problem` have no cases for registers, since a new case would stop a program's
  `match` from building. Code with registers has a type and calls of its own.
- Code and trees are saved under the names of their types' cases and fields, so renaming one would
  stop saved formulas from opening.
