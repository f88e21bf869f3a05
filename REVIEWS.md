# Reviews

## 2027-01-09, at b12dbd2
**No bug found.**

What I tried, from a separate project that added the package with `stet add`:
- Both README examples, a release of one of them, the demo, and the ticket's cases 1 to 5.
- 200,000 random programs and hand-built trees, on random machines, against a model that I wrote in
  Python. It checked stacks, side effects, input counts, names, nesting, the exact shorter code, and
  each refusal's number or position. That included rolls up to 129 deep, and 2^56 as a register, a
  temporary and a count of registers.
- 24 shapes, at 250,000 and at a million instructions or values: random deep picks and rolls,
  operations with a million results, long chains of side effects, and register numbers in eleven
  strides. Time kept in step with size, and no shape took over three seconds for one conversion.
- Trees 1,000, 1,001 and a million calls deep, and each kind of invalid tree. 1,000 levels also
  convert in JavaScript and Wasm builds. I didn't try a browser.

### For the owner to decide
None of these breaks the spec, the README or the notes, but each could hurt a user.
1. **A machine can be refused the trees of code that it runs already.** `1 7 2 divmod + +` has no
   shuffle at all, yet a bare machine with no registers is refused its trees, and told that 2 are
   enough. A machine with swap and no registers is refused the trees of `swap - * +`, since their
   plain code is `roll(3) roll(3) rot roll(3) - * +`. Plain code can also be much longer than the
   original: `pick(9) +` comes back as 12 instructions.
2. **A machine with `roll` and `pick` to depth 9, and nothing else, is refused `swap -` and `dup *`,**
   though `roll(1) -` and `pick(0) *` would do. The README says that spelling counts.
3. **One instruction can end the caller's program.** `to_trees` runs out of memory on `pick(2^50)`,
   and on an operation that gives 2^50 values, for which `inputs_needed` says 0. So does `to_code`
   on trees with 2^50 inputs, even invalid ones. None of these is a failure that can be caught. The
   README warns of all three.
4. **`dup *` still comes back as `store(0) load(0) load(0) *`,** though the ticket leaves out every
   such pair. The code would be wrong without it. This is the open question in NOTES.md.
5. **Names are printed as they are.** `neg` of a constant that's shown as `1,5` prints as
   `neg(1,5)`, and an operation that's called `swap` prints just as the shuffle does.
6. **The README's "about a third of a second" is too low for some deep rolls.** A million rolls of
   random depth took 1.0 to 1.6 s to trees and back, where a plain sum took 0.2 to 0.3 s.

## 2027-01-09, a second review, at dc4b1ae
**No bug found.**

I looked where the review above didn't, again from a separate project:
- Other kinds of operation: ones that hold floats (NaN too), empty or accented text, 50 MB of text,
  arrays of up to 4 KiB, or code and trees of their own, and ones that take and give nothing.
- Converting twice, on 600,000 random programs, half of them with a `max_nesting` of 1 to 3. The
  second trip always gave the same code, and the same trees for the same number of inputs. One more
  register never caused a refusal. The smallest bare machine that got code was never refused the
  trees of that code.
- Edited trees: one name for another, a name in its own definition, one name for both results, two
  programs joined, and a call around trees that are 1,000 deep. Each got the right code or refusal.
- 13 shapes at two sizes, up to a million instructions, such as calls that are both wide and deep,
  and rolls that almost cancel. Time kept in step with size, and no conversion took 0.4 s. A million
  small formulas went to trees and to a machine in 0.6 s altogether.
- 1,000 levels in four tasks at once, in JavaScript and Wasm with large operations, and on Python
  threads with small stacks. I didn't try a browser either.
- `stet prove deps` in the calling project, and `stet release` of the package. Both pass.

### For the owner to decide
I don't count these as bugs, but each could hurt a user.
1. **The new code can need a far deeper stack than the old, with no warning.**
   `1 2 swap - 3 swap - 4 swap - 5 swap -` never holds more than two values. A machine with swap and
   four registers gets it back as `5 4 3 2 1 - - - -`, which holds five, and so wouldn't fit a
   calculator with four levels. With 2,000 numbers it holds 1,001. A `Machine` can't say how deep
   its stack is, and the README doesn't mention it. `max_nesting: 1` kept both at two.
2. **A slow `signature` is paid for many times over.** I gave an operation a body of code, as a
   Forth word has, and worked out its signature by `to_trees(body)`. Each level of words then took
   eight times as long: 3 s for eight levels, and 23 s for nine, which is 29 instructions in all.
   With the signature stored in the operation, it takes microseconds. Nothing says that `signature`
   is asked again and again, and so should be quick.
3. **The default of 1,000 levels overflows a small thread's stack.** Called from Python, a sum of
   5,000 terms panicked on a thread of 128 KiB. It did on 256 KiB too if an operation can hold a
   text, and on 1 MiB if one can hold an array of 1 KiB. `max_nesting: 100` cured those three. The
   README allows for an overflow, but also says that 1,000 levels are tested to fit.
4. **Trees can't be saved as JSON as they are,** though the README calls them plain data.
   `data Saved is Json { trees: Trees<Op> }` doesn't build, and the line that the compiler asks for
   on `Expression` can't be written outside the package. A caller needs a tree type of its own.
