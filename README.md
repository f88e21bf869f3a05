# stacktrees

A Stet package that recovers readable expression trees from a straight run of stack operations, and
turns such trees back into stack operations. You declare how many values each of your operations
takes and gives, and whether it has side effects.

Add it to your project with `stet add PATH/TO/THIS/FOLDER vm/stacktrees`, and then:

```stet
import vm/stacktrees { Instruction, Operation, Signature }

type Op = read | sub | mul

Op is Operation {
  fn signature(self) -> Signature {
    match self {
      :read => Signature { takes: 0, gives: 1, has_side_effects: true }
      :sub | :mul => Signature { takes: 2, gives: 1 }
    }
  }
}

fn main() {
  code: List<Instruction<Op>> = [:apply(:read), :dup, :apply(:mul), :swap, :apply(:sub)]
  trees = stacktrees.to_trees(code)
  Console.print("inputs: {trees.input_count}\n{trees}")
  Console.print("{stacktrees.to_code(trees)}")
}
```
```text
inputs: 1
t0 = read()
return sub(mul(t0, t0), in0)
[read, dup, mul, swap, sub]
```

**An operation without side effects may be moved, and is left out if nothing uses its results.** So
declare side effects for one that reads something that can change, or whose failure matters.

| Call | What it does |
|-|-|
| `to_trees(code)` | Returns the number of inputs, some statements, and an expression for each value that's left on the stack. |
| `to_code(trees)` | Returns stack code, or fails with `InvalidTrees`, which says where and why. |
| `inputs_needed(code)` | Returns just the number of inputs. |

Code is a list of `apply(op)`, `drop`, `dup`, `over`, `swap`, `rot`, `pick(n)` and `roll(n)`.
`to_code` may use any of them, even if the original didn't. Trees are plain data, which you can
walk, change or build yourself. `in0` is the deepest input. stacktrees.stet describes each type.

A value gets a name only if:
- it's used more than once,
- its operation gives several results,
- nesting it would change the order of side effects, or
- it would be nested more than 1,000 calls deep. `to_trees(code, max_nesting: 3)` lowers that.

Each input takes memory, and one `pick(n)` asks for n + 1 of them. If you don't trust the code, look
at `inputs_needed` first, and if you don't trust the trees, at their `input_count`. Each result
takes memory too, so if the code can choose an operation's counts, as in `unpack(n)`, limit those
yourself.

A million instructions go to trees and back in about a third of a second, even if they roll values
up from deep in the stack.

## Demo
demo/main.stet is a small calculator language, whose numbers are operations too.

    stet build demo/main.stet -o tmp/demo
    tmp/demo dup mul read read swap sub print

## What's proved
These hold for any code, trees, signatures and inputs, whenever the call returns. meaning.stet
defines what code and trees do, and the claims are in stacktrees.stet and proved.stet.
- **Inputs.** Code runs on `inputs_needed` values or more, and runs out of values on any fewer. Its
  trees expect that many. `inputs_needed` always ends and never panics. If the count is too large
  for an Int, it returns the largest Int.
- **To trees.** The trees are well formed, and give the stack that the code leaves. They have the
  same side effects, each once, in the same order and with the same arguments. They're nested no
  deeper than `max_nesting`.
- **Computed once.** The trees call no operation more often than the code does, with side effects or
  without. So a duplicated result isn't computed again.
- **To code.** `to_code` accepts all trees that are well formed and nested at most 1,000 deep,
  however they were built, and refuses all others. Its code leaves the same stack after the same
  side effects, and calls just the operations that the trees call, in their order.
- **Round trip.** `to_code` accepts whatever `to_trees` returns. The new code leaves the same stack
  as the old, after the same side effects, and calls no operation more often. Any spare values below
  the inputs are left alone.

Both conversions are also proved to end, and not to panic unless memory runs out, the call stack
overflows, or a count of values passes 2^56. No rule is left to a check at run time. Printing ends
and doesn't panic on any trees, however deep they are, unless memory runs out.

Where the proofs stop:
- They take your signatures on trust, and assume that your `signature` and `text` methods return.
- "Computed once" counts the calls of each operation, and not of each operation and its arguments.
  It covers code in which every operation differs, and the package has no way to compare two.

## What's only tested
The tests use a separate stack machine, on generated programs and hand-built trees, and on every
program of five instructions from a set of twelve. They check the rules above again, and these:
- No name could be replaced by its expression without repeating a call, reordering side effects or
  nesting too deep.
- Every name is used, names are numbered in order, an input gets none, and an unused operation
  without side effects is left out.
- A refusal points to the first statement that's wrong.
- A printed expression reads back as itself, if its operations' names are letters and digits.

These are tested by example: the layout of printed trees, the reason that a refusal gives, the
removal of needless shuffles, that 1,000 levels fit on the call stack, and programs of a million
instructions. That time keeps in step with size is measured on about 150 repeated patterns.
