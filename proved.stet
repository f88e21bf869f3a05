// This file is only here for its proofs. A generic function is proved for the types that it's
// given, so this gives it an operation that can have any identity and any signature.
import bytes { Bytes }
import json { Json }
import ./meaning {
  MachineState, State, Value, as_machine_code, can_run, fits, inputs, is_nested_within, run,
  run_machine, run_machine_on, run_on, stepped, times, work_of_code, work_of_machine_code,
}
import ./stacktrees {
  Expression, Instruction, Machine, MachineInstruction, Nesting, Operation, Signature, Trees,
  deepest_nesting,
}
import ./steps/sizes

pub data AnyOp is Json, Bytes { id: Int, declared: Signature }

pub AnyOp is Operation {
  fn signature(self) -> Signature { @declared }
}

pub AnyOp is Shown {
  fn text(self) -> Text { "{@id}" }
}

// The call asks each of these operations for its signature once, and asks no others.
spec fn asks_once_each(work: [AnyOp]) -> Bool {
  every op: AnyOp { AnyOp.signature(op).calls.size == times(work, op) }
}

pub fn inputs_needed(code: [Instruction<AnyOp>]) -> Int {
  // It's safe to ask this about code that isn't trusted.
  claim never panics
  claim terminates
  claim asks_once_each(work_of_code(code))

  stacktrees.inputs_needed(code)
}

pub fn values_held(code: [Instruction<AnyOp>]) -> Int {
  claim never panics
  claim terminates
  claim asks_once_each(work_of_code(code))

  stacktrees.values_held(code)
}

pub fn to_trees(code: [Instruction<AnyOp>], max_nesting: Nesting) -> Trees<AnyOp> {
  // Only a count or the stack can overflow.
  claim never panics except [sizes.too_many_values, "deep recursion"]
  claim terminates
  claim asks_once_each(work_of_code(code))

  stacktrees.to_trees(code, max_nesting)
}

pub fn to_code(trees: Trees<AnyOp>) -> List<Instruction<AnyOp>> {
  claim never panics except [sizes.too_many_values, "deep recursion"]
  claim terminates

  stacktrees.to_code(trees)
}

pub fn machine_inputs_needed(code: [MachineInstruction<AnyOp>]) -> Int {
  claim never panics
  claim terminates
  claim asks_once_each(work_of_machine_code(code))

  stacktrees.machine_inputs_needed(code)
}

pub fn machine_values_held(code: [MachineInstruction<AnyOp>]) -> Int {
  claim never panics
  claim terminates
  claim asks_once_each(work_of_machine_code(code))

  stacktrees.machine_values_held(code)
}

pub fn machine_code_to_trees(
  code: [MachineInstruction<AnyOp>],
  max_nesting: Nesting,
) -> Trees<AnyOp> {
  claim never panics except [sizes.too_many_values, "deep recursion"]
  claim terminates
  claim if succeeds { asks_once_each(work_of_machine_code(code)) } else { asks_once_each([]) }

  stacktrees.machine_code_to_trees(code, max_nesting)
}

pub fn to_machine_code(trees: Trees<AnyOp>, machine: Machine) -> List<MachineInstruction<AnyOp>> {
  claim never panics except [sizes.too_many_values, "deep recursion"]
  claim terminates

  stacktrees.to_machine_code(trees, machine)
}

pub fn printed(trees: Trees<AnyOp>) -> Text {
  // Any trees can be printed, however malformed or deep they are.
  claim never panics
  claim terminates

  "{trees}"
}

// All that a caller can save. Trees have statements and expressions in them.
pub data Formula is Json, Bytes {
  code: List<Instruction<AnyOp>>,
  machine_code: List<MachineInstruction<AnyOp>>,
  trees: Trees<AnyOp>,
}

// Whatever is saved without a failure reads back as it was.
pub fn saved_as_json(formula: Formula) -> Text {
  claim if succeeds { json.is_copy(json.try_decode<Formula>(result), formula) }

  json.encode_deep(formula)
}

pub fn saved_as_bytes(formula: Formula) -> List<u8> {
  claim if succeeds { bytes.is_copy(bytes.try_decode<Formula>(result), formula) }

  var saved = List<u8>()
  bytes.encode_deep_to(formula, edit saved)
  saved
}

pub fn round_trip(
  code: [Instruction<AnyOp>],
  max_nesting: Nesting,
  spare: ProofOnly<List<Value<AnyOp>>>,
) -> (Size, List<Instruction<AnyOp>>) {
  // `to_code` accepts whatever `to_trees` returns.
  claim never fails

  // On the inputs that the trees expect, the new code leaves the same stack as the old, after the
  // same side effects.
  claim if succeeds {
    run(code, result.0) is not none and identical(run(result.1, result.0), run(code, result.0))
  }

  // So it does with any spare values below those inputs, which both leave alone.
  claim if succeeds {
    run(code, result.0) is some(end)
      and identical(run_on(code, spare + inputs<AnyOp>(result.0)), some(on_top_of(spare, end)))
      and identical(run_on(result.1, spare + inputs<AnyOp>(result.0)), some(on_top_of(spare, end)))
  }

  // The new code calls no operation more often than the old did.
  claim if succeeds {
    every op: AnyOp {
      times(work_of_code(result.1), op) <= times(work_of_code(code), op)
    }
  }

  trees = stacktrees.to_trees(code, max_nesting)
  proof a_higher_limit_is_kept(trees, max_nesting, deepest_nesting)
  again = stacktrees.to_code(trees)

  // The old code and the new agree on the inputs alone, and neither looks any deeper.
  proof spare_values_are_left_alone(code, spare, inputs<AnyOp>(trees.input_count))
  proof spare_values_are_left_alone(again, spare, inputs<AnyOp>(trees.input_count))  // Likewise.
  (trees.input_count, again)
}

// Takes one machine's code to another.
pub fn machine_round_trip(
  code: [MachineInstruction<AnyOp>],
  max_nesting: Nesting,
  machine: Machine,
  spare: ProofOnly<List<Value<AnyOp>>>,
) -> (Size, List<MachineInstruction<AnyOp>>) {
  // Whatever `machine_code_to_trees` returns is valid.
  claim never fails stacktrees.InvalidTrees(_)

  // The new code leaves the same stack as the old, after the same side effects. Both leave alone
  // any spare values below the inputs.
  claim if succeeds {
    run_machine(code, result.0) is some(end)
      and run_machine_on(code, spare + inputs<AnyOp>(result.0)) is some(before)
      and run_machine_on(result.1, spare + inputs<AnyOp>(result.0)) is some(after)
      and identical(before.stack, on_top_of(spare, end))
      and identical(after.stack, on_top_of(spare, end))
  }

  // The new code calls no operation more often than the old did.
  claim if succeeds {
    every op: AnyOp {
      times(work_of_machine_code(result.1), op) <= times(work_of_machine_code(code), op)
    }
  }

  trees = stacktrees.machine_code_to_trees(code, max_nesting)
  proof a_higher_limit_is_kept(trees, max_nesting, deepest_nesting)
  again = stacktrees.to_machine_code(trees, machine)

  // As in `round_trip`, neither code looks below the inputs.
  proof a_machine_leaves_them_alone(code, spare, inputs<AnyOp>(trees.input_count))
  proof a_machine_leaves_them_alone(again, spare, inputs<AnyOp>(trees.input_count))  // Likewise.
  (trees.input_count, again)
}

// All machines that can't run the code from `to_code` are offered the same code with registers, and
// each gets it just when it can run it.
pub proof fn other_machines_share_one_code(trees: Trees<AnyOp>, mine: Machine, other: Machine) {
  claim if stacktrees.to_machine_code(trees, other) returns theirs
      and not can_run(other, as_machine_code(stacktrees.to_code(trees)))
      and not can_run(mine, as_machine_code(stacktrees.to_code(trees))) {
    if stacktrees.to_machine_code(trees, mine) returns code {
      can_run(mine, theirs) and identical(code, theirs)
    } else {
      not can_run(mine, theirs)
    }
  }
}

// A machine isn't refused if it can run the code that some other machine gets, however few
// registers it has.
pub proof fn code_that_runs_is_never_withheld(trees: Trees<AnyOp>, mine: Machine, other: Machine) {
  claim if stacktrees.to_machine_code(trees, other) succeeds
      and can_run(mine, stacktrees.to_machine_code(trees, other)) {
    stacktrees.to_machine_code(trees, mine) succeeds
  }
}

// Code that runs on a stack does just the same with more values below it.
pub proof fn spare_values_are_left_alone(
  code: [Instruction<AnyOp>],
  spare: [Value<AnyOp>],
  stack: [Value<AnyOp>],
) {
  decreases code.size
  claim if run_on(code, stack) is some(end) {
    identical(run_on(code, spare + stack), some(on_top_of(spare, end)))
  }

  if code.size > 0 and run_on(code[..code.size - 1], stack) is some(before) {
    spare_values_are_left_alone(code[..code.size - 1], spare, stack)
    a_step_leaves_them_alone(code[code.size - 1], spare, before)
  }
}

// So does code with registers.
pub proof fn a_machine_leaves_them_alone(
  code: [MachineInstruction<AnyOp>],
  spare: [Value<AnyOp>],
  stack: [Value<AnyOp>],
) {
  decreases code.size
  claim if run_machine_on(code, stack) is some(end) {
    identical(
      run_machine_on(code, spare + stack),
      some(MachineState { ..end, stack: on_top_of(spare, end.stack) }),
    )
  }

  if code.size > 0 and run_machine_on(code[..code.size - 1], stack) is some(before) {
    a_machine_leaves_them_alone(code[..code.size - 1], spare, stack)
    if code[code.size - 1] is :plain(plain) { a_step_leaves_them_alone(plain, spare, before.stack) }
  }
}

proof fn a_step_leaves_them_alone(
  instruction: Instruction<AnyOp>,
  spare: [Value<AnyOp>],
  before: State<AnyOp>,
) {
  claim if stepped(before, instruction) is some(after) {
    identical(stepped(on_top_of(spare, before), instruction), some(on_top_of(spare, after)))
  }
}

spec fn on_top_of(spare: [Value<AnyOp>], state: State<AnyOp>) -> State<AnyOp> {
  State { ..state, values: spare + state.values }
}

proof fn a_higher_limit_is_kept(trees: Trees<AnyOp>, limit: Int, higher: Int) {
  require limit <= higher, is_nested_within(trees, limit)
  claim is_nested_within(trees, higher)

  prove every statement in trees.statements { fits(statement.value, higher) } by {
    fits_more_room(statement.value, limit, higher)
  }

  // The same goes for the results.
  prove every expression in trees.results { fits(expression, higher) } by {
    fits_more_room(expression, limit, higher)  // As for a statement's value.
  }
}

proof fn fits_more_room(expression: Expression<AnyOp>, room: Int, more: Int) {
  require room <= more, fits(expression, room)
  claim fits(expression, more)

  if expression is :call(_, arguments) {
    prove every argument in arguments { fits(argument, more - 1) } by {
      fits_more_room(argument, room - 1, more - 1)
    }
  }
}
