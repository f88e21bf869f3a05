# stacktrees

This Stet package turns stack code, such as `read dup mul swap sub`, into expressions that a person
can read, such as `sub(mul(t0, t0), in0)`. It also turns such expression trees back into stack code.

It's for programmers whose calculator, saved spreadsheet formulas or small virtual machine store
work as operations that pop and push values. You can use it to show a saved formula to its author,
to edit the formula as a tree and store it again, or to move code to a machine with other
instructions. The code has to be a straight run, with no branches or loops.

The operations are your own. You say how many values each one takes and gives, and whether it has
side effects. The package keeps the side effects in order, and never computes a result twice.

## Convert code to trees and back
Add the package to your project with `stet add PATH/TO/THIS/FOLDER vm/stacktrees`. Then put this
program in src/main.stet, and run it with `stet run src/main.stet`.

```stet
import vm/stacktrees { Instruction, Operation, Signature }

type Op = read | sub | mul

Op is Operation {
  fn signature(self) -> Signature {
    match self {
      :read => Signature { takes: 0, gives: 1, has_side_effects: true }
      :sub | :mul => Signature { takes: 2, gives: 1 }
    }
  }
}

fn main() {
  code: List<Instruction<Op>> = [:apply(:read), :dup, :apply(:mul), :swap, :apply(:sub)]
  trees = stacktrees.to_trees(code)
  Console.print("inputs: {trees.input_count}\n{trees}")
  Console.print("{stacktrees.to_code(trees)}")
}
```
```text
inputs: 1
t0 = read()
return sub(mul(t0, t0), in0)
[read, dup, mul, swap, sub]
```

The code needs one input, which is a value that's on the stack before it starts. Inputs are called
`in0`, `in1` and so on, from the deepest up. The result of `read` is used twice, so it's given the
temporary name `t0`. The last line is the code that the trees turn back into.

To try other code, build the small calculator in this folder's demo/main.stet:

    stet build demo/main.stet -o tmp/demo
    tmp/demo dup mul read read swap sub print

### Your operations
An operation's *signature* has its two counts, and says whether it has side effects. A number or
another literal is an operation that takes nothing and gives one value.

**An operation without side effects may be moved, and is left out if nothing uses its results.** So
declare side effects for one that reads something that can change, or whose failure matters.

### Code
Code is a list of instructions. `apply(op)` calls one of your operations. The others are the
*shuffles*, which are `drop`, `dup`, `over`, `swap`, `rot`, `pick(n)` and `roll(n)`. `to_code` may
use any of them, even if the original didn't.

Where the results begin with `in0`, then `in1` and so on, `to_code` leaves those inputs where they
lie, and any other use of one takes a copy. So `over` and `pick(9) add` come back as they were.

### Trees
Trees have a number of inputs, some statements that run in order, and an expression for each value
that's left on the stack. They're plain data, which you can walk, change or build yourself.
stacktrees.stet describes each type.

A value gets a name only if:
- it's used more than once,
- its operation gives several results,
- nesting it would change the order of side effects, or
- it would be nested more than 1,000 calls deep. `to_trees(code, max_nesting: 3)` lowers that.

### All the calls
| Call | What it does |
|-|-|
| `to_trees(code)` | Returns the trees. |
| `to_code(trees)` | Returns stack code, or fails with `InvalidTrees`, which says where and why. |
| `inputs_needed(code)` | Returns just the number of inputs. |
| `values_held(code)` | Returns the most values that the code has on the stack at once. |
| `to_machine_code(trees, machine)` | Returns code that your machine can run, or fails with `InvalidTrees` or `TooFewRegisters`. |
| `machine_code_to_trees(code)` | Is `to_trees` for code with registers. It may fail with `LoadBeforeStore`. |
| `machine_inputs_needed(code)` | Is `inputs_needed` for code with registers. It doesn't check the loads. |
| `machine_values_held(code)` | Is `values_held` for code with registers, which don't count. Nor does it check the loads. |

Read [Limits](#limits) before you convert code that you don't trust, or use a small thread.

## Code for your own machine
Few machines have every shuffle. Say which ones yours has, and how many registers you can spare:

```stet
import vm/stacktrees { Instruction, Machine, Operation, Signature, TooFewRegisters }

type Op = sub | mul

Op is Operation {
  fn signature(self) -> Signature { Signature { takes: 2, gives: 1 } }
}

fn main() {
  code: List<Instruction<Op>> = [:swap, :apply(:sub)]
  trees = stacktrees.to_trees(code)
  Console.print("{stacktrees.to_machine_code(trees, Machine { has_swap: true })}")

  with_registers = stacktrees.to_machine_code(trees, Machine { register_count: 2 })
  Console.print("{with_registers}")
  Console.print("{stacktrees.machine_code_to_trees(with_registers)}")

  _ = stacktrees.to_machine_code(trees, Machine { register_count: 1 }) catch TooFewRegisters(e) {
    Console.print("{e.enough} registers are enough")
  }
}
```
```text
[swap, sub]
[store(0), store(1), load(0), load(1), sub]
return sub(in1, in0)
2 registers are enough
```

A `Machine` has `drop`, and whatever you set of `has_dup`, `has_over`, `has_swap`, `has_rot`,
`deepest_pick`, `deepest_roll` and `register_count`. A shuffle counts only as it's spelled, so
allowing `pick` doesn't allow `dup`.

Its code is a list of `MachineInstruction`, each of which is one of these:
- `plain(instruction)` is any of the instructions above, as in `:plain(:dup)`.
- `store(n)` pops the top value into register n. Registers are numbered from 0.
- `load(n)` pushes a copy of register n.

Registers are scratch space. Your operations mustn't touch them, they hold nothing known at the
start, and what's left in them is no result.

If your machine can run the code from `to_code`, you get that. Otherwise you get code that keeps
inputs and temporaries in registers, and has no shuffle but `drop`. To see how many are enough,
count the inputs and temporaries that exist and will still be used, at the start and after each
statement, and take the largest count.

A `store(n)` that's followed at once by a `load(n)` is left out with it, and so is each pair that
this brings together. So `divmod swap` comes back as `divmod store(0) store(1) load(0) load(1)`, and
the code may reach for fewer inputs than the trees have. A pair stays if its value is loaded again
later, as in `store(0) load(0) load(0) mul`.

If your machine can run that shorter code, you get it, even with fewer registers than are enough.
If it can't, `TooFewRegisters` tells you how many are enough.

`machine_code_to_trees` takes a `max_nesting` too. Stores and loads vanish as shuffles do. Code that
loads a register before any store to it is refused, with the register and the load's position.

## Check that code fits your stack
**New code may need a deeper stack than the old,** with registers or without, and a `Machine`
doesn't say how deep its stack is. So if yours is small, check the code before you run it:

```stet
import vm/stacktrees { Instruction, Operation, Signature }

type Op = number(Int) | sub

Op is Operation {
  fn signature(self) -> Signature {
    Signature { takes: if self is :sub { 2 } else { 0 }, gives: 1 }
  }
}

const levels = 4

fn main() {
  // 1 2 swap - 3 swap - 4 swap - 5 swap -
  var code: List<Instruction<Op>> = [:apply(:number(1))]
  for n in 2..=5 { code.extend([:apply(:number(n)), :swap, :apply(:sub)]) }
  Console.print("the old code holds {stacktrees.values_held(code)}")

  for max_nesting in [stacktrees.deepest_nesting, 1] {
    again = stacktrees.to_code(stacktrees.to_trees(code, max_nesting))
    held = stacktrees.values_held(again)
    Console.print("nested up to {max_nesting} deep, it holds {held}, and fits: {held <= levels}")
  }
}
```
```text
the old code holds 2
nested up to 1000 deep, it holds 5, and fits: false
nested up to 1 deep, it holds 2, and fits: true
```

A lower `max_nesting` helps here, but not always, so check its code too.

`values_held` starts the code on just the inputs that it needs, and takes the most values on the
stack, at the start or after any instruction. Add one for each value that you have below those.
New code may need fewer inputs than its trees have, and then the others are among the values below.
Like `inputs_needed`, it takes no memory for the values, refuses nothing, and returns the largest
Int if the count is larger.

## Save code and trees
If your operations can be saved as JSON or as bytes, so can code, code with registers, expressions,
statements and trees, in the same format. Nothing else needs operations that can be saved.

```stet
import bytes { Bytes }
import json { Json }
import vm/stacktrees { Instruction, Operation, Signature, Trees }

type Op is Json, Bytes = read | mul

Op is Operation {
  fn signature(self) -> Signature {
    match self {
      :read => Signature { takes: 0, gives: 1, has_side_effects: true }
      :mul => Signature { takes: 2, gives: 1 }
    }
  }
}

fn main() {
  code: List<Instruction<Op>> = [:apply(:read), :pick(2), :apply(:mul)]
  Console.print(json.encode(code))

  trees = stacktrees.to_trees(code, max_nesting: 100)
  text = json.encode_deep(trees) catch TooDeep {} { return Log.line("it's too deep to save") }
  Console.print("{json.decode<Trees<Op>>(text) == trees}")

  var saved = List<u8>()
  bytes.encode_deep_to(trees, edit saved) catch TooDeep {} { return Log.line("it's too deep") }
  Console.print("{bytes.try_decode<Trees<Op>>(saved) == trees}")
}
```
```text
[{"apply":"read"},{"pick":2},{"apply":"mul"}]
true
true
```

**Either format holds trees up to 255 calls deep,** which is less than the usual limit of 1,000.
Saving deeper ones fails with `TooDeep`, which you can catch. So open the code with a lower
`max_nesting`, or save the code in place of its trees. For trees that you already have,
`to_trees(to_code(trees), max_nesting: 100)` gives shallower ones that do the same, though they may
have fewer inputs.

A type that can hold itself uses up some of those 255 levels, whether it's your operation, as a word
with a body is, or something that you keep the trees in. So leave room, as 100 does. Code with such
operations is saved by `encode_deep` or `encode_deep_to` too.

Reading checks only the form of what's saved. It doesn't check that trees make sense, as `to_code`
does, or limit the number of inputs. It recurses too, so very large operations in deep trees may
overflow the call stack. `stet check` warns of such a type.

## Limits
### Memory, and code that you don't trust
**One instruction can use up your memory,** since the package sets no limit on inputs or results.
Each input takes memory, and one `pick(n)` asks for n + 1 of them. If you don't trust the code, look
at `inputs_needed` first, and if you don't trust the trees, at their `input_count`.

Each result takes memory too, and `inputs_needed` doesn't warn of that. So if the code can choose an
operation's counts, as in `unpack(n)`, limit those yourself.

### Deep trees and small threads
**The conversions recurse once for each level of nesting, and 1,000 levels may not fit a small call
stack.** They fit in an ordinary Stet program, but a sum of 5,000 terms overflows a host program's
thread of 128 KiB, which panics. It took nearly 300 KiB with small operations, and takes more with
large ones. On such a thread, lower `max_nesting`: 100 cured that case.

`to_code` and `to_machine_code` have no such option, so give them trees that are as shallow. They
refuse trees that are more than 1,000 calls deep.

### Time
A million instructions usually go to trees and back in about a third of a second. Rolls from all
over a deep stack are several times slower: a million of random depth took one to three seconds.

### Signatures that are slow to work out
Opening code as trees, or counting its inputs or values, asks for each instruction's signature just
once, with or without registers. Other calls, such as `to_code`, `to_machine_code` and printing, may
ask more often.

So if an operation has a body of code, as a Forth word does, its `signature` can open that body as
trees. **But `stet release` refuses such a program,** since the proofs need a `signature` that
doesn't lead back to the call that asked for it. To release it, open the body when you make the
word, and keep the signature in the operation. That also saves opening the body again for each use
of the word.

## What's proved
Stet's prover checks these rules for all code, trees and signatures, and for any values as inputs.
They hold whenever the call returns. The claims are in stacktrees.stet and proved.stet, and
meaning.stet defines their terms.

Below, two programs *do the same* if they leave the same values on the stack, and have the same side
effects, each once, in the same order and with the same arguments. Trees are *valid* if they use
only inputs that exist, define each temporary once and before it's used, have the right number of
arguments and values everywhere, and are at most 1,000 calls deep.

**From code to trees,** with registers or without:
- The trees are valid, and do the same as the code. They're nested no deeper than `max_nesting`.
- They expect exactly as many inputs as the code needs.
- They call no operation more often than the code does, so a duplicated result isn't computed again.
- Code is refused only if it loads a register before any store to it. All such code is refused, and
  the refusal points to the first such load.

**From trees to code,** with `to_code` or `to_machine_code`:
- `to_code` accepts all valid trees, however they were built, and refuses all others.
  `to_machine_code` refuses those others too, for the same reason, on any machine.
- The code does the same as the trees. It calls just the operations that they call, in their order.
- If the results begin with `in0`, `in1` and so on, no instruction from `to_code` moves, drops or
  takes those inputs.

**For your machine:**
- The code uses only the shuffles, depths and registers that your machine has, and never loads a
  register before storing to it.
- If your machine can run the code from `to_code`, it gets that code. All other machines are offered
  the same code with registers, and get it if they can run it. So your machine is never refused if
  it can run the code that another one gets for the same trees.
- Valid trees are refused only if your machine has fewer registers than are enough, as counted under
  [Code for your own machine](#code-for-your-own-machine). The refusal gives that number.
- A value is stored and loaded straight back only if it's loaded again later. Code with registers is
  never longer than it would be with every store and load left in.

**There and back:**
- Trees that the package made from your code are never refused as invalid. They may be refused for
  too few registers, even on the machine that the code came from.
- The new code does the same as the old, and calls no operation more often. It leaves alone any
  values below the old code's inputs.

**Counting:**
- Code runs on `inputs_needed` values or more, and runs out of values on any fewer.
- Started on just those inputs, it fits a stack with room for `values_held` values, and overflows
  any smaller one.
- Both hold for code with registers too, if it stores to each register before loading it. A count
  that's too large for an Int is given as the largest Int.
- Counting, or opening code as trees, calls your `signature` once for each `apply`. Opening code
  that's refused doesn't call it at all.

**Saving:**
- Code, code with registers and trees that are saved without a failure read back as they were, in
  each format. That's proved for one type of operation, a record of a number and a signature.

**Crashes and hangs:**
- The four counting calls always end, and never panic.
- The four conversions always end. They panic only if memory runs out, the call stack overflows, or
  a count of values passes 2^56.
- Printing ends and doesn't panic on any trees, however deep they are, unless memory runs out.

One rule is checked on every call: `to_machine_code` tests that its code fits your machine before it
returns it. The rules under "For your machine" say when that can end in a refusal.

### Where the proofs stop
- "The same" assumes a stack with all the inputs that the trees expect. On a shorter one, the new
  code may run where the old ran out of values, as `swap swap` comes back empty.
- The proofs take your signatures on trust. An operation without side effects is assumed never to
  fail, and to give the same results for the same arguments.
- They assume that your `signature` and `text` methods return.
- "No more often" limits the total calls of each operation, such as `add`, whatever their arguments.
  If your code's operations all differ, that means that no call is repeated. Other code is treated
  just the same, since the package can't compare operations.

## What's only tested
The tests run code and trees in a separate interpreter. They try generated programs, trees and
machines, and every program of five instructions from a set of twelve. They check the rules above
again, and these:
- No name could be replaced by its expression without repeating a call, reordering side effects or
  nesting too deep.
- Every name is used, names are numbered in order, an input gets none, and an unused operation
  without side effects is left out.
- A refusal points to the first statement that's wrong.
- `machine_values_held` is right for code that loads a register too soon, as if it held a value.
- Saving works for other types of operation, and for a statement or an expression by itself.
- A printed expression reads back as itself, if its operations' names are letters and digits.
- Code with registers gives the same trees, names and all, as it does with shuffles in their place.
- Code with registers is exactly what a plain version gets by writing every store and load, and then
  striking out pairs. So the other instructions keep their order and their register numbers.
- A machine's code has no more stores than the trees have inputs and temporaries that are used.

These are tested by example:
- the layout of printed trees and instructions, and the reason that a refusal gives,
- the removal of needless shuffles,
- the names and bytes that formulas are saved as, and the depth at which saving fails,
- that 1,000 levels fit on a Stet program's own call stack, and
- programs of a million instructions.

That time keeps in step with size is measured on about 200 repeated patterns, and with huge register
numbers and counts. Small threads were only tried by hand.
