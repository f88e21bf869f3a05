# Reviews

## 2027-01-09, at b12dbd2
**No bug found.**

What I tried, from a separate project that added the package with `stet add`:
- Both README examples, a release of one of them, the demo, and the ticket's cases 1 to 5.
- 200,000 random programs and hand-built trees, on random machines, against a model that I wrote in
  Python. It checked stacks, side effects, input counts, names, nesting, the exact shorter code, and
  each refusal's number or position. That included rolls up to 129 deep, and 2^56 as a register, a
  temporary and a count of registers.
- 24 shapes, at 250,000 and at a million instructions or values: random deep picks and rolls,
  operations with a million results, long chains of side effects, and register numbers in eleven
  strides. Time kept in step with size, and no shape took over three seconds for one conversion.
- Trees 1,000, 1,001 and a million calls deep, and each kind of invalid tree. 1,000 levels also
  convert in JavaScript and Wasm builds. I didn't try a browser.

### For the owner to decide
None of these breaks the spec, the README or the notes, but each could hurt a user.
1. **A machine can be refused the trees of code that it runs already.** `1 7 2 divmod + +` has no
   shuffle at all, yet a bare machine with no registers is refused its trees, and told that 2 are
   enough. A machine with swap and no registers is refused the trees of `swap - * +`, since their
   plain code is `roll(3) roll(3) rot roll(3) - * +`. Plain code can also be much longer than the
   original: `pick(9) +` comes back as 12 instructions.
2. **A machine with `roll` and `pick` to depth 9, and nothing else, is refused `swap -` and `dup *`,**
   though `roll(1) -` and `pick(0) *` would do. The README says that spelling counts.
3. **One instruction can end the caller's program.** `to_trees` runs out of memory on `pick(2^50)`,
   and on an operation that gives 2^50 values, for which `inputs_needed` says 0. So does `to_code`
   on trees with 2^50 inputs, even invalid ones. None of these is a failure that can be caught. The
   README warns of all three.
4. **`dup *` still comes back as `store(0) load(0) load(0) *`,** though the ticket leaves out every
   such pair. The code would be wrong without it. This is the open question in NOTES.md.
5. **Names are printed as they are.** `neg` of a constant that's shown as `1,5` prints as
   `neg(1,5)`, and an operation that's called `swap` prints just as the shuffle does.
6. **The README's "about a third of a second" is too low for some deep rolls.** A million rolls of
   random depth took 1.0 to 1.6 s to trees and back, where a plain sum took 0.2 to 0.3 s.
