// Flattened trees, which are a list of steps, and what those steps mean.
import ../meaning { State, Value, applied, inputs }
import ../stacktrees { Operation }

// The steps work on a stack of operands, which starts as the inputs, and on a list of slots. The
// first step defines a slot for each input, and each statement ends by defining one for each value.
pub type Step<Op: Operation> =
  | apply(Op)
  | use(Size)     // Pushes a slot's value.
  | define(Size)  // Moves all of the operands, which are this many, to new slots.
  | keep(Size)    // Begins the results with this many inputs, in order. No later step takes them.

// `use_counts` says how often each slot is used, and keeping an input counts as a use. `kept_count`
// is the `keep` step's count, since plain code has to know from the start which inputs can't move.
pub data Flat<Op: Operation> {
  input_count: Size,
  kept_count: Size,
  steps: List<Step<Op>>,
  use_counts: List<Size>,
}

// Returns just the first step.
pub fn Flat.new(input_count: Size) -> Flat<Op> {
  Flat<Op> {
    input_count,
    kept_count: 0,
    steps: [:define(input_count)],
    use_counts: List.filled(input_count, 0),
  }
}

pub fn Flat.add_use(edit self, slot: Size) {
  proved require @is_sound() and slot < @use_counts.size
  claim @extends(old self, :use(slot))
  claim @use_counts == (old @use_counts).with_item_at(slot, (old @use_counts)[slot] + 1)

  @steps.push(:use(slot))
  @use_counts[slot] += 1
}

pub fn Flat.add_apply(edit self, op: Op) {
  proved require @is_sound() and op.signature().takes <= @frame().operands.values.size
  claim @extends(old self, :apply(op))

  @steps.push(:apply(op))
}

pub fn Flat.add_define(edit self, operand_count: Size) {
  proved require @is_sound() and operand_count == @frame().operands.values.size
  claim @extends(old self, :define(operand_count))

  @steps.push(:define(operand_count))
  @use_counts.grow_by(operand_count, 0)
}

pub fn Flat.add_keep(edit self, count: Size) {
  proved require @is_sound() and @kept_count == 0 and @frame().operands.values.size == 0
  proved require count <= @input_count <= @use_counts.size
  claim @extends(old self, :keep(count)) and @use_counts.size == old @use_counts.size

  @steps.push(:keep(count))
  @kept_count = count
  for slot in 0..count { @use_counts[slot] += 1 }
}

// The claims are written in terms of these definitions.

// Where some steps have got to.
pub spec data Frame<Op: Operation> {
  input_count: Size,
  kept_count: Int,
  slots: List<Value<Op>>,
  operands: State<Op>,
}

// The inputs that have been kept, and then the operands.
pub spec fn Frame.stack(self) -> State<Op> { above_inputs(@kept_count, @operands) }

// The first slots hold the inputs.
pub spec fn Frame.has_input_slots(self) -> Bool {
  @input_count <= @slots.size
    and every number in 0..@input_count { identical(@slots[number], Value<Op>.input(number)) }
}

pub spec fn first_frame<Op: Operation>(input_count: Size) -> Frame<Op> {
  operands = State<Op> { values: inputs<Op>(input_count), effects: [] }
  Frame<Op> { input_count, kept_count: 0, slots: [], operands }
}

pub spec fn run_steps<Op: Operation>(steps: [Step<Op>], input_count: Size) -> Frame<Op>? {
  claim if result is some(frame) {
    frame.input_count == input_count and frame.slots.size == slot_count_of(steps)
  }

  if steps.size == 0 { return first_frame<Op>(input_count) }
  after_step(try run_steps(steps[..steps.size - 1], input_count), steps[steps.size - 1])
}

pub spec fn after_step<Op: Operation>(frame: Frame<Op>, step: Step<Op>) -> Frame<Op>? {
  operands = frame.operands
  match step {
    :use(slot) => Frame {
      ..frame,
      operands: State { ..operands, values: operands.values + [try frame.slots.get(slot)] },
    }
    :apply(op) => Frame { ..frame, operands: try applied(operands, op) }
    :define(count) => {
      if count != operands.values.size { return none }
      Frame {
        ..frame,
        slots: frame.slots + operands.values,
        operands: State { ..operands, values: [] },
      }
    }
    :keep(count) => {
      if frame.kept_count != 0 or operands.values.size != 0 or count > frame.input_count {
        return none
      }

      Frame { ..frame, kept_count: count }
    }
  }
}

pub spec fn Step.uses_slot(self, slot: Int) -> Bool {
  match self {
    :use(used) => used == slot
    :keep(count) => 0 <= slot < count
    :apply(_) | :define(_) => false
  }
}

pub spec fn Step.use_count(self) -> Int {
  if self is :keep(count) { count } else { Int(self is :use(_)) }
}

pub spec fn uses_of<Op: Operation>(steps: [Step<Op>], slot: Int) -> Int {
  steps.count(step => step.uses_slot(slot))
}

pub spec fn slot_count_of<Op: Operation>(steps: [Step<Op>]) -> Int {
  if steps.size == 0 { return 0 }
  before = slot_count_of(steps[..steps.size - 1])
  if steps[steps.size - 1] is :define(count) { before + count } else { before }
}

pub spec fn work_of_steps<Op: Operation>(steps: [Step<Op>]) -> [Op] {
  if steps.size == 0 { return [] }
  before = work_of_steps(steps[..steps.size - 1])
  if steps[steps.size - 1] is :apply(op) { before + [op] } else { before }
}

// Where the steps end, if they can be run.
pub spec fn Flat.frame(self) -> Frame<Op> {
  run_steps(@steps, @input_count) else first_frame<Op>(@input_count)
}

// The state, with the first few inputs below its values.
pub spec fn above_inputs<Op: Operation>(count: Int, state: State<Op>) -> State<Op> {
  State { ..state, values: inputs<Op>(count) + state.values }
}

pub spec fn Flat.totals(self) -> [Int] { @use_counts.map(count => Int(count)) }

pub spec fn Flat.is_sound(self) -> Bool {
  run_steps(@steps, @input_count) is some(frame)
    and @steps.first() is some(:define(_))
    and frame.kept_count == @kept_count <= @input_count
    and frame.slots.size == @use_counts.size
    and (every step in @steps {
      match step {
        :use(slot) => slot < @use_counts.size
        :keep(count) => count <= min(@kept_count, @use_counts.size)
        :apply(_) | :define(_) => true
      }
    })
    and every slot, count in @use_counts { count == uses_of(@steps, slot) }
}

spec fn Flat.extends(self, before: Flat<Op>, step: Step<Op>) -> Bool {
  @is_sound()
    and @input_count == before.input_count
    and identical(@steps, before.steps + [step])
    and identical(after_step(before.frame(), step), some(@frame()))
}

// If steps can be run, so can the first few, which fill no more slots than all of them do.
pub proof fn first_steps_run<Op: Operation>(steps: [Step<Op>], input_count: Size, count: Int) {
  require 0 <= count <= steps.size
  decreases steps.size
  claim if run_steps(steps, input_count) is some(last) {
    run_steps(steps[..count], input_count) is some(frame) and frame.slots.size <= last.slots.size
  }

  if count < steps.size { first_steps_run(steps[..steps.size - 1], input_count, count) }
}
