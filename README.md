# stacktrees

A Stet package that recovers readable expression trees from a straight run of stack operations, and
turns such trees back into stack operations. You declare how many values each of your operations
takes and gives, and whether it has side effects.

Add it to your project with `stet add PATH/TO/THIS/FOLDER vm/stacktrees`, and then:

```stet
import vm/stacktrees { Instruction, Operation, Signature }

type Op = read | sub | mul

Op is Operation {
  fn signature(self) -> Signature {
    match self {
      :read => Signature { takes: 0, gives: 1, has_side_effects: true }
      :sub | :mul => Signature { takes: 2, gives: 1 }
    }
  }
}

fn main() {
  code: List<Instruction<Op>> = [:apply(:read), :dup, :apply(:mul), :swap, :apply(:sub)]
  trees = stacktrees.to_trees(code)
  Console.print("inputs: {trees.input_count}\n{trees}")
  Console.print("{stacktrees.to_code(trees)}")
}
```
```text
inputs: 1
t0 = read()
return sub(mul(t0, t0), in0)
[read, dup, mul, swap, sub]
```

**An operation without side effects may be moved, and is left out if nothing uses its results.** So
declare side effects for one that reads something that can change, or whose failure matters.

| Call | What it does |
|-|-|
| `to_trees(code)` | Returns the number of inputs, some statements, and an expression for each value that's left on the stack. |
| `to_code(trees)` | Returns stack code, or fails with `InvalidTrees`, which says where and why. |
| `inputs_needed(code)` | Returns just the number of inputs. |

Code is a list of `apply(op)`, `drop`, `dup`, `over`, `swap`, `rot`, `pick(n)` and `roll(n)`.
`to_code` may use any of them, even if the original didn't. Trees are plain data, which you can
walk, change or build yourself. `in0` is the deepest input. stacktrees.stet describes each type.

A value gets a name only if:
- it's used more than once,
- its operation gives several results,
- nesting it would change the order of side effects, or
- it would be nested more than 1,000 calls deep. `to_trees(code, max_nesting: 3)` lowers that.

Each input takes memory, and one `pick(n)` asks for n + 1 of them. If you don't trust the code, look
at `inputs_needed` first. In `to_trees`, a `roll(n)` takes time in proportion to n. Otherwise a
million instructions go to trees and back in about a third of a second.

## Demo
demo/main.stet is a small calculator language, whose numbers are operations too.

    stet build demo/main.stet -o tmp/demo
    tmp/demo dup mul read read swap sub print

## What's proved
These hold for any code, signatures and inputs, whenever the call returns. meaning.stet defines what
code and trees do.
- The trees from `to_trees` are well formed, and give the stack that the code leaves. They have the
  same side effects, each once, in the same order and with the same arguments. Which calls to nest
  isn't proved: that choice is checked on every call, and a wrong one would panic.
- If `to_code` accepts some trees, they're well formed, and its code leaves the same stack after the
  same side effects.
- So a trip to trees and back leaves the same stack, after the same side effects.

## What's only tested
The tests use a separate stack machine, on generated programs and on every program of five
instructions from a set of twelve.
- A duplicated result without side effects is computed once, and no name could be replaced by its
  expression, apart from those for depth.
- No more inputs are asked for than the code reaches.
- Neither conversion panics if its result fits in memory, and `to_code` accepts whatever `to_trees`
  returns.

Printing, the wording of errors and programs of a million instructions are tested by example.
