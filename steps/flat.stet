// Flattened trees, which are a list of steps, and what those steps mean.
import ../meaning { State, Value, applied, inputs }
import ../stacktrees { Operation }

// The steps work on a stack of operands, which starts as the inputs, and on a list of slots.
pub type Step<Op: Operation> =
  | use(Size)  // Pushes a slot's value.
  | apply(Op)
  | define(Size)  // Moves all of the operands, which are this many, to new slots.

// `use_counts` says how often each slot is used.
pub data Flat<Op: Operation> { input_count: Size, steps: List<Step<Op>>, use_counts: List<Size> }

pub fn Flat.add_use(edit self, slot: Size) {
  proved require @is_sound() and slot < @use_counts.size
  claim @extends(old self, :use(slot))
  claim @use_counts == (old @use_counts).with_item_at(slot, (old @use_counts)[slot] + 1)

  @steps.push(:use(slot))
  @use_counts[slot] += 1
}

pub fn Flat.add_apply(edit self, op: Op) {
  proved require @is_sound() and op.signature().takes <= @frame().operands.values.size
  claim @extends(old self, :apply(op))

  @steps.push(:apply(op))
}

pub fn Flat.add_define(edit self, operand_count: Size) {
  proved require @is_sound() and operand_count == @frame().operands.values.size
  claim @extends(old self, :define(operand_count))

  @steps.push(:define(operand_count))
  @use_counts.grow_by(operand_count, 0)
}

// The claims are written in terms of these definitions.

pub spec data Frame<Op: Operation> { input_count: Int, slots: List<Value<Op>>, operands: State<Op> }

pub spec fn first_frame<Op: Operation>(input_count: Int) -> Frame<Op> {
  Frame<Op> {
    input_count,
    slots: [],
    operands: State<Op> { values: inputs<Op>(input_count), effects: [] },
  }
}

pub spec fn run_steps<Op: Operation>(steps: [Step<Op>], input_count: Int) -> Frame<Op>? {
  claim if result is some(frame) { frame.input_count == input_count }

  if steps.size == 0 { return first_frame<Op>(input_count) }
  after_step(try run_steps(steps[..steps.size - 1], input_count), steps[steps.size - 1])
}

pub spec fn after_step<Op: Operation>(frame: Frame<Op>, step: Step<Op>) -> Frame<Op>? {
  operands = frame.operands
  match step {
    :use(slot) => Frame {
      ..frame,
      operands: State { ..operands, values: operands.values + [try frame.slots.get(slot)] },
    }
    :apply(op) => Frame { ..frame, operands: try applied(operands, op) }
    :define(count) => {
      if count != operands.values.size { return none }
      Frame {
        ..frame,
        slots: frame.slots + operands.values,
        operands: State { ..operands, values: [] },
      }
    }
  }
}

pub spec fn Step.reads(self, slot: Int) -> Bool { self is :use(used) and used == slot }

pub spec fn uses_of<Op: Operation>(steps: [Step<Op>], slot: Int) -> Int {
  steps.count(step => step.reads(slot))
}

pub spec fn work_of_steps<Op: Operation>(steps: [Step<Op>]) -> [Op] {
  if steps.size == 0 { return [] }
  before = work_of_steps(steps[..steps.size - 1])
  if steps[steps.size - 1] is :apply(op) { before + [op] } else { before }
}

// Where the steps end, if they can be run.
pub spec fn Flat.frame(self) -> Frame<Op> {
  run_steps(@steps, @input_count) else first_frame<Op>(@input_count)
}

// The state, with the first few inputs below its values.
pub spec fn above_inputs<Op: Operation>(count: Int, state: State<Op>) -> State<Op> {
  State { ..state, values: inputs<Op>(count) + state.values }
}

pub spec fn Flat.totals(self) -> [Int] { @use_counts.map(count => Int(count)) }

pub spec fn Flat.is_sound(self) -> Bool {
  run_steps(@steps, @input_count) is some(frame)
    and @steps.first() is some(:define(_))
    and frame.slots.size == @use_counts.size
    and (every step in @steps {
      if step is :use(slot) { slot < @use_counts.size }
    })
    and every slot, count in @use_counts { count == uses_of(@steps, slot) }
}

spec fn Flat.extends(self, before: Flat<Op>, step: Step<Op>) -> Bool {
  @is_sound()
    and @input_count == before.input_count
    and identical(@steps, before.steps + [step])
    and identical(after_step(before.frame(), step), some(@frame()))
}

// If steps can be run, so can the first few, which fill no more slots than all of them do.
pub proof fn first_steps_run<Op: Operation>(steps: [Step<Op>], input_count: Int, count: Int) {
  require 0 <= count <= steps.size
  decreases steps.size
  claim if run_steps(steps, input_count) is some(last) {
    run_steps(steps[..count], input_count) is some(frame) and frame.slots.size <= last.slots.size
  }

  if count < steps.size { first_steps_run(steps[..steps.size - 1], input_count, count) }
}

// Steps that begin with a define have the inputs in their first slots.
pub proof fn inputs_are_defined_first<Op: Operation>(steps: [Step<Op>], input_count: Size) {
  decreases steps.size
  claim if steps.first() is some(:define(_)) and run_steps(steps, input_count) is some(frame) {
    input_count <= frame.slots.size
      and identical(frame.slots[..input_count], inputs<Op>(input_count))
  }

  if steps.size > 0 {
    inputs_are_defined_first(steps[..steps.size - 1], input_count)
  }
}
