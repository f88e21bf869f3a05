// Recovers readable expression trees from a straight run of stack operations, and turns such trees
// back into stack operations.

pub module

import bytes { Bytes }
import json { Json }
import ./meaning {
  as_machine_code, begins_with_inputs, can_run, enough_registers, evaluate, full_length,
  has_no_needless_pair, is_first_fault, is_nested_within, leaves_in_place, machine_runs_within, run,
  run_machine, runs_within, stores_before_loading, times, work_of_code, work_of_machine_code,
  work_of_trees,
}
import ./steps/allocating
import ./steps/building
import ./steps/dataflow
import ./steps/emitting
import ./steps/flat { Flat }
import ./steps/flattening
import ./steps/liveness
import ./steps/planning
import ./steps/printing
import ./steps/reaching
import ./steps/tidying

// How many values an operation pops and pushes.
//
// An operation without side effects may be moved, and is left out if nothing uses its results. So
// set `has_side_effects` unless the results depend on the arguments alone. That includes an
// operation that only reads something that can change, and one whose failure matters.
pub data Signature { takes: Size, gives: Size, has_side_effects: Bool = false }

// Your own type of operation. A literal is an operation that takes nothing and gives one value.
//
// Opening code as trees, or counting its inputs or values, asks for each instruction's signature
// once. Other calls may ask more often.
pub trait Operation: Owned + Copy { signature(self) -> Signature uses nothing }

// One step of stack code. The comments show the stack before and after, with its top on the right.
pub type Instruction<Op: Operation> =
  | apply(Op)   // Its last argument is on top, and then its last result is.
  | drop        // a ->
  | dup         // a -> a a
  | over        // a b -> a b a
  | swap        // a b -> b a
  | rot         // a b c -> b c a
  | pick(Size)  // Copies the value that has this many above it, so pick(0) is dup.
  | roll(Size)  // Moves that value to the top, so roll(1) is swap.

// One step of code for a machine with registers. They hold nothing known at the start, operations
// never touch them, and what's left in them is no result.
pub type MachineInstruction<Op: Operation> =
  | plain(Instruction<Op>)
  | store(Size)  // Pops the top value into this register, and replaces what was there.
  | load(Size)   // Pushes a copy of this register's value.

// Returns how many values have to be on the stack before the code runs, or the largest Int if it's
// more than that.
pub fn inputs_needed<Op: Operation>(code: [Instruction<Op>]) -> Int {
  // The code runs on that many values or more, and runs out of values on any fewer.
  claim result >= 0
  claim every count in 0..Int.max_value() { (run(code, count) is not none) == (count >= result) }

  reaching.reach_of(code).input_count()
}

// The same, for code with registers. It doesn't check that a register is stored before it's loaded.
pub fn machine_inputs_needed<Op: Operation>(code: [MachineInstruction<Op>]) -> Int {
  claim result >= 0
  claim if stores_before_loading(code) {
    every count in 0..Int.max_value() {
      (run_machine(code, count) is not none) == (count >= result)
    }
  }

  reaching.machine_reach_of(code).input_count()
}

// Returns the most values that are on the stack, at the start or after any instruction, when the
// code starts on just the inputs that it needs. Returns the largest Int if it's more than that.
pub fn values_held<Op: Operation>(code: [Instruction<Op>]) -> Int {
  // The code fits a stack with room for that many values or more, and overflows any smaller one.
  claim result >= 0
  claim every room in 0..Int.max_value() {
    runs_within(code, inputs_needed(code), room) == (room >= result)
  }

  reaching.reach_of(code).value_count()
}

// The same, for code with registers, which don't count. It doesn't check the loads either.
pub fn machine_values_held<Op: Operation>(code: [MachineInstruction<Op>]) -> Int {
  claim result >= 0
  claim if stores_before_loading(code) {
    every room in 0..Int.max_value() {
      machine_runs_within(code, machine_inputs_needed(code), room) == (room >= result)
    }
  }

  reaching.machine_reach_of(code).value_count()
}

pub type Expression<Op: Operation> =
  | input(Size)  // Input 0 is the deepest on the stack.
  | temporary(Size)
  | call(Op, List<Expression<Op>>)  // The arguments are evaluated from left to right.

// Evaluates an expression, and gives each of its values to a temporary, or drops it for a none.
// This is the only place for a call that doesn't give exactly one value.
pub data Statement<Op: Operation> { targets: List<Size?>, value: Expression<Op> }

// The statements run in order, and then the results are evaluated from left to right. The results
// replace the inputs on the stack, with the last one on top.
pub data Trees<Op: Operation> {
  input_count: Size,
  statements: List<Statement<Op>>,
  results: List<Expression<Op>>,
}

// Trees are walked by recursion, here and in most callers, so their depth has to fit on the stack.
// This fits a Stet program's, but a host's small thread may need a lower `max_nesting`.
pub const deepest_nesting = 1000

// How many calls enclose one another. A call without arguments is a leaf, and doesn't count.
pub type Nesting = Int where 1 <= it <= deepest_nesting

// Returns trees that do what the code does. A value is only named if it's used more than once, is
// one of its call's several results, would otherwise move a side effect out of order, or would be
// nested deeper than `max_nesting`.
pub fn to_trees<Op: Operation>(
  code: [Instruction<Op>],
  max_nesting: Nesting = deepest_nesting,
) -> Trees<Op> {
  // The trees are well formed, and leave the same stack as the code after the same side effects.
  claim evaluate(result) is not none and identical(evaluate(result), run(code, result.input_count))

  // They call no operation more often than the code does, so a duplicated result is computed once.
  claim every op: Op {
    times(work_of_trees(result), op) <= times(work_of_code(code), op)
  }

  // They expect exactly as many inputs as the code reaches for.
  claim every count: Size {
    (run(code, count) is not none) == (count >= result.input_count)
  }

  // No calls are nested deeper than was asked for.
  claim is_nested_within(result, max_nesting)

  flow = dataflow.dataflow_of(code)
  building.trees_of(flow, planning.plan_of(flow, max_nesting), proof_only(max_nesting))
}

// The same, for code with registers. Stores and loads vanish as shuffles do, so a value that's
// stored and never loaded counts as dropped.
pub fn machine_code_to_trees<Op: Operation>(
  code: [MachineInstruction<Op>],
  max_nesting: Nesting = deepest_nesting,
) -> Trees<Op> fails LoadBeforeStore {
  // It refuses just the code that loads a register too soon, and points to the first such load.
  claim succeeds == stores_before_loading(code)
  claim if fails LoadBeforeStore(refusal) { is_first_fault(code, refusal) }

  // The rest is as for `to_trees`.
  claim if succeeds {
    evaluate(result) is not none
      and identical(evaluate(result), run_machine(code, result.input_count))
  }

  claim if succeeds {
    every op: Op {
      times(work_of_trees(result), op) <= times(work_of_machine_code(code), op)
    }
  }

  claim if succeeds {
    every count: Size {
      (run_machine(code, count) is not none) == (count >= result.input_count)
    }
  }

  claim if succeeds { is_nested_within(result, max_nesting) }

  flow = dataflow.dataflow_of_machine_code(code)
  building.trees_of(flow, planning.plan_of(flow, max_nesting), proof_only(max_nesting))
}

// The first load of a register that nothing has been stored to. `position` counts from 0.
pub data LoadBeforeStore { register: Size, position: Size }

// Returns stack code that does what the trees do. It keeps inputs and temporaries on the stack, so
// it may use any of the shuffles. Where the results begin with in0, then in1 and so on, it leaves
// those inputs where they lie, and any other use of one takes a copy.
pub fn to_code<Op: Operation>(trees: Trees<Op>) -> List<Instruction<Op>> fails InvalidTrees {
  // It refuses trees that are malformed or too deep, and no others.
  claim succeeds == (evaluate(trees) is not none and is_nested_within(trees, deepest_nesting))

  // The trees were well formed, and the code leaves the same stack after the same side effects.
  claim if succeeds {
    evaluate(trees) is not none and identical(run(result, trees.input_count), evaluate(trees))
  }

  // It calls just the operations that the trees call, in their order, so it computes nothing twice.
  claim if succeeds { identical(work_of_code(result), work_of_trees(trees)) }

  // It never moves the inputs that begin the results in order.
  claim if succeeds {
    every count: Size {
      if begins_with_inputs(trees.results, count) {
        leaves_in_place(result, trees.input_count, count)
      }
    }
  }

  plain_code_of(flattening.flatten(trees))
}

// Both kinds of code are made from the same steps, so the trees are only flattened once.
fn plain_code_of<Op: Operation>(flat: Flat<Op>) -> List<Instruction<Op>> {
  proved require flat.is_sound()

  tidying.tidy(emitting.code_of(flat), proof_only(flat.input_count))
}

// What a machine can run, besides your operations and `drop`. A shuffle counts only as it's
// spelled, so allowing `pick` doesn't allow `dup`.
pub data Machine {
  has_dup: Bool = false,
  has_over: Bool = false,
  has_swap: Bool = false,
  has_rot: Bool = false,
  deepest_pick: Size? = none,  // None if it has no `pick` at all.
  deepest_roll: Size? = none,
  register_count: Size = 0,  // Registers are numbered from 0.
}

// Returns code that does what the trees do, and that the machine can run. That's the code from
// `to_code` if the machine has all of its shuffles. Otherwise it keeps inputs and temporaries in
// registers, apart from those whose only load would come straight after their store. That code is
// the same for every machine, and any machine that has the registers in it gets it.
pub fn to_machine_code<Op: Operation>(
  trees: Trees<Op>,
  machine: Machine,
) -> List<MachineInstruction<Op>> fails InvalidTrees | TooFewRegisters {
  // It refuses as invalid just the trees that `to_code` refuses, and for the same reason.
  claim if to_code(trees) fails InvalidTrees(reason) {
    fails InvalidTrees(refusal) and refusal == reason
  } else {
    never fails InvalidTrees(_)
  }

  // It refuses other trees only if there aren't enough registers, and then says what's enough.
  claim if fails TooFewRegisters(refusal) {
    machine.register_count < refusal.enough == enough_registers(trees)
  }

  // A machine that can run the code from `to_code` gets that code.
  claim if to_code(trees) succeeds and can_run(machine, as_machine_code(to_code(trees))) {
    succeeds and identical(result, as_machine_code(to_code(trees)))
  }

  // The machine can run the code, which never loads a register before storing to it.
  claim if succeeds { can_run(machine, result) and stores_before_loading(result) }

  // The code leaves the same stack as the trees, after the same side effects. It calls just the
  // operations that they call, in their order, so it computes nothing twice.
  claim if succeeds {
    evaluate(trees) is not none
      and identical(run_machine(result, trees.input_count), evaluate(trees))
      and identical(work_of_machine_code(result), work_of_trees(trees))
  }

  // It never stores a value just to load it straight back. Any other code than `to_code`'s is no
  // longer than it would be with every store and load left in.
  claim if succeeds {
    has_no_needless_pair(result)
      and (identical(result, as_machine_code(to_code(trees))) or result.size <= full_length(trees))
  }

  flat = flattening.flatten(trees)
  plain = plain_code_of(flat).map(instruction => MachineInstruction.plain(instruction))
  if plain.all(instruction => machine.has(instruction)) {
    proof meaning.plain_code_means_the_same(plain_code_of(flat), trees.input_count)
    return plain
  }

  allocation = allocating.allocation_of(flat)
  proof liveness.most_live_is_enough(flat, trees)
  if not allocation.code.all(instruction => machine.has(instruction)) {
    fail TooFewRegisters { enough: allocation.register_count }
  }

  proof meaning.running_code_stores_first(allocation.code, meaning.inputs<Op>(trees.input_count))
  take allocation.code
}

fn Machine.has<Op: Operation>(self, instruction: MachineInstruction<Op>) -> Bool {
  match instruction {
    :plain(:apply(_) | :drop) => true
    :plain(:dup) => @has_dup
    :plain(:over) => @has_over
    :plain(:swap) => @has_swap
    :plain(:rot) => @has_rot
    :plain(:pick(depth)) => @deepest_pick is some(deepest) and depth <= deepest
    :plain(:roll(depth)) => @deepest_roll is some(deepest) and depth <= deepest
    :store(register) | :load(register) => register < @register_count
  }
}

// Count the inputs and temporaries that exist and will still be used, at the start and after each
// statement. `enough` is the largest of those counts, and any machine with that many gets code.
// Fewer may do too.
pub data TooFewRegisters { enough: Size }

// `statement` is the position of the first one that's wrong, or none if it's the results that are.
pub data InvalidTrees { statement: Size?, problem: Problem }

// Where a problem has two counts, the first is the one that was expected.
pub type Problem =
  | no_such_input(Size)
  | undefined_temporary(Size)
  | redefined_temporary(Size)
  | wrong_argument_count(Size, Size)
  | wrong_value_count(Size, Size)
  | too_deep

// Code and trees can be saved in whichever of these formats their operations can.
pub Instruction<Op: Operation + Json> is Json
pub MachineInstruction<Op: Operation + Json> is Json
pub Expression<Op: Operation + Json> is Json
pub Statement<Op: Operation + Json> is Json
pub Trees<Op: Operation + Json> is Json

pub Instruction<Op: Operation + Bytes<For>> is Bytes
pub MachineInstruction<Op: Operation + Bytes<For>> is Bytes
pub Expression<Op: Operation + Bytes<For>> is Bytes
pub Statement<Op: Operation + Bytes<For>> is Bytes
pub Trees<Op: Operation + Bytes<For>> is Bytes

pub Instruction<Op: Operation + Shown> is Shown {
  fn text(self) -> Text { printing.instruction_text(self) }
}

pub MachineInstruction<Op: Operation + Shown> is Shown {
  fn text(self) -> Text { printing.machine_instruction_text(self) }
}

pub Expression<Op: Operation + Shown> is Shown {
  fn text(self) -> Text { printing.expression_text(self) }
}

pub Statement<Op: Operation + Shown> is Shown {
  fn text(self) -> Text { printing.statement_text(self) }
}

pub Trees<Op: Operation + Shown> is Shown {
  fn text(self) -> Text { printing.trees_text(self) }
}

LoadBeforeStore is Shown {
  fn text(self) -> Text {
    "at position {@position}, register {@register} is loaded before anything is stored to it"
  }
}

TooFewRegisters is Shown {
  fn text(self) -> Text {
    "the machine has too few registers, and {@enough} would be enough"
  }
}

InvalidTrees is Shown {
  fn text(self) -> Text {
    if @statement is some(at) {
      "in statement {at}, {@problem}"
    } else {
      "in the results, {@problem}"
    }
  }
}

Problem is Shown {
  fn text(self) -> Text {
    match self {
      :no_such_input(number) => "there is no input in{number}"
      :undefined_temporary(number) => "t{number} is used before it's defined"
      :redefined_temporary(number) => "t{number} is defined twice"
      :wrong_argument_count(takes, found) =>
        "an operation takes {takes.with_noun("argument", "arguments")}, but has {found}"
      :wrong_value_count(wanted, given) =>
        "an expression should give {wanted.with_noun("value", "values")}, but gives {given}"
      :too_deep => "calls are nested more than {deepest_nesting} deep"
    }
  }
}
