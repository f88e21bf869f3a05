// What stack code and trees mean. The claims are written in these terms, and none of this is built.
//
// A value is symbolic: it records exactly how it was made. So if two runs end in the same state
// here, they do for any inputs, and whatever the operations really compute.
import ./stacktrees {
  Expression, Instruction, LoadBeforeStore, Machine, MachineInstruction, Operation, Statement,
  Trees,
}

// An output has its call, the number of side effects before that call if it has any itself, and its
// position among the call's results.
pub spec type Value<Op: Operation> = input(Int) | output(Call<Op>, Int, Int)

pub spec data Call<Op: Operation> { op: Op, arguments: List<Value<Op>> }

// Some values, and the calls with side effects that have been made so far, in order.
pub spec data State<Op: Operation> { values: List<Value<Op>>, effects: List<Call<Op>> }

pub spec fn inputs<Op: Operation>(count: Int) -> [Value<Op>] {
  claim result.size == max(count, 0)
  claim every at, value in result { identical(value, Value<Op>.input(at)) }

  if count <= 0 { [] } else { inputs<Op>(count - 1) + [Value<Op>.input(count - 1)] }
}

pub spec fn outputs<Op: Operation>(call: Call<Op>, moment: Int, count: Int) -> [Value<Op>] {
  claim result.size == max(count, 0)
  claim every at, value in result { identical(value, Value<Op>.output(call, moment, at)) }

  if count <= 0 { return [] }
  outputs(call, moment, count - 1) + [Value<Op>.output(call, moment, count - 1)]
}

// Calls an operation on all of a state's values.
pub spec fn called<Op: Operation>(op: Op, before: State<Op>) -> State<Op> {
  call = Call { op, arguments: before.values }
  gives = op.signature().gives
  if op.signature().has_side_effects {
    State { values: outputs(call, before.effects.size, gives), effects: before.effects + [call] }
  } else {
    State { values: outputs(call, 0, gives), effects: before.effects }
  }
}

// Stack code. Each function returns none if the stack is too short.

pub spec fn run<Op: Operation>(code: [Instruction<Op>], input_count: Int) -> State<Op>? {
  run_on(code, inputs<Op>(input_count))
}

pub spec fn run_on<Op: Operation>(code: [Instruction<Op>], stack: [Value<Op>]) -> State<Op>? {
  if code.size == 0 { return State<Op> { values: stack, effects: [] } }
  stepped(try run_on(code[..code.size - 1], stack), code[code.size - 1])
}

pub spec fn stepped<Op: Operation>(state: State<Op>, instruction: Instruction<Op>) -> State<Op>? {
  match instruction {
    :apply(op) => applied(state, op)
    :drop => dropped(state)
    :dup => picked(state, 0)
    :over => picked(state, 1)
    :pick(depth) => picked(state, depth)
    :swap => rolled(state, 1)
    :rot => rolled(state, 2)
    :roll(depth) => rolled(state, depth)
  }
}

pub spec fn applied<Op: Operation>(state: State<Op>, op: Op) -> State<Op>? {
  first = state.values.size - op.signature().takes
  if first < 0 { return none }
  after = called(op, State { ..state, values: state.values[first..] })
  State { ..after, values: state.values[..first] + after.values }
}

pub spec fn dropped<Op: Operation>(state: State<Op>) -> State<Op>? {
  if state.values.size == 0 { return none }
  State { ..state, values: state.values[..state.values.size - 1] }
}

pub spec fn picked<Op: Operation>(state: State<Op>, depth: Int) -> State<Op>? {
  at = state.values.size - 1 - depth
  if not 0 <= at < state.values.size { return none }
  State { ..state, values: state.values + [state.values[at]] }
}

pub spec fn rolled<Op: Operation>(state: State<Op>, depth: Int) -> State<Op>? {
  at = state.values.size - 1 - depth
  if not 0 <= at < state.values.size { return none }
  State { ..state, values: state.values.without(at) + [state.values[at]] }
}

// The code runs, and the stack never has more than `room` values, at the start or after any
// instruction.
pub spec fn runs_within<Op: Operation>(
  code: [Instruction<Op>],
  input_count: Int,
  room: Int,
) -> Bool {
  run(code, input_count) is some(state)
    and state.values.size <= room
    and (code.size == 0 or runs_within(code[..code.size - 1], input_count, room))
}

// No instruction moves or takes any of the deepest `count` values, though it may copy one.
pub spec fn leaves_in_place<Op: Operation>(
  code: [Instruction<Op>],
  input_count: Int,
  count: Int,
) -> Bool {
  every at, instruction in code {
    run(code[..at], input_count) is some(state)
      and count + moved_by(instruction) <= state.values.size
  }
}

// How many values an instruction moves or takes, counting from the top.
pub spec fn moved_by<Op: Operation>(instruction: Instruction<Op>) -> Int {
  match instruction {
    :apply(op) => op.signature().takes
    :dup | :over | :pick(_) => 0
    :drop => 1
    :swap => 2
    :rot => 3
    :roll(depth) => depth + 1
  }
}

// Code with registers, which start empty. Each function returns none if the stack is too short, or
// if an empty register is loaded.

pub spec data MachineState<Op: Operation> { stack: State<Op>, registers: SpecMap<Int, Value<Op>> }

// What's left in the registers is no result.
pub spec fn run_machine<Op: Operation>(
  code: [MachineInstruction<Op>],
  input_count: Int,
) -> State<Op>? {
  (try run_machine_on(code, inputs<Op>(input_count))).stack
}

pub spec fn run_machine_on<Op: Operation>(
  code: [MachineInstruction<Op>],
  stack: [Value<Op>],
) -> MachineState<Op>? {
  if code.size == 0 { return machine_with(stack) }
  machine_stepped(try run_machine_on(code[..code.size - 1], stack), code[code.size - 1])
}

pub spec fn machine_with<Op: Operation>(stack: [Value<Op>]) -> MachineState<Op> {
  MachineState<Op> {
    stack: State<Op> { values: stack, effects: [] },
    registers: SpecMap<Int, Value<Op>>(),
  }
}

pub spec fn machine_stepped<Op: Operation>(
  state: MachineState<Op>,
  instruction: MachineInstruction<Op>,
) -> MachineState<Op>? {
  stack = state.stack
  match instruction {
    :plain(plain) => MachineState { ..state, stack: try stepped(stack, plain) }
    :store(register) => MachineState {
      stack: try dropped(stack),
      registers: state.registers.with_entry(register, stack.values[stack.values.size - 1]),
    }
    :load(register) => MachineState {
      ..state,
      stack: State { ..stack, values: stack.values + [try state.registers.get(register)] },
    }
  }
}

// Registers take none of the room.
pub spec fn machine_runs_within<Op: Operation>(
  code: [MachineInstruction<Op>],
  input_count: Int,
  room: Int,
) -> Bool {
  run_machine(code, input_count) is some(state)
    and state.values.size <= room
    and (code.size == 0 or machine_runs_within(code[..code.size - 1], input_count, room))
}

// Every load in the code comes after a store to the same register.
pub spec fn stores_before_loading<Op: Operation>(code: [MachineInstruction<Op>]) -> Bool {
  every at, instruction in code {
    if instruction is :load(register) { stores_to(code[..at], register) }
  }
}

// The refusal names a load that has no such store, and all the loads before it have one.
pub spec fn is_first_fault<Op: Operation>(
  code: [MachineInstruction<Op>],
  refusal: LoadBeforeStore,
) -> Bool {
  code.get(refusal.position) is some(:load(register))
    and register == refusal.register
    and not stores_to(code[..refusal.position], register)
    and stores_before_loading(code[..refusal.position])
}

pub spec fn stores_to<Op: Operation>(code: [MachineInstruction<Op>], register: Int) -> Bool {
  any instruction in code { instruction is :store(stored) and stored == register }
}

// The code uses only the shuffles, depths and registers that the machine has.
pub spec fn can_run<Op: Operation>(machine: Machine, code: [MachineInstruction<Op>]) -> Bool {
  every instruction in code {
    match instruction {
      :store(register) | :load(register) => register < machine.register_count
      :plain(:apply(_) | :drop) => true
      :plain(:dup) => machine.has_dup
      :plain(:over) => machine.has_over
      :plain(:swap) => machine.has_swap
      :plain(:rot) => machine.has_rot
      :plain(:pick(depth)) => machine.deepest_pick is some(deepest) and depth <= deepest
      :plain(:roll(depth)) => machine.deepest_roll is some(deepest) and depth <= deepest
    }
  }
}

// A pair is a store with a load of the same register right after it. It's needless if nothing loads
// that register again before the code ends, or before the next store to it.
pub spec fn has_no_needless_pair<Op: Operation>(code: [MachineInstruction<Op>]) -> Bool {
  (every register: Size { not was_last_used_by_pair(code, register) })
    and every at, instruction in code {
      if instruction is :store(register) { not was_last_used_by_pair(code[..at], register) }
    }
}

pub spec fn was_last_used_by_pair<Op: Operation>(
  code: [MachineInstruction<Op>],
  register: Int,
) -> Bool {
  claim if result { stores_to(code, register) }

  if code.size == 0 { return false }
  before = code[..code.size - 1]
  match code[code.size - 1] {
    :store(stored) if stored == register => false
    :load(loaded) if loaded == register =>
      before.last() is some(:store(stored)) and stored == register
    else => was_last_used_by_pair(before, register)
  }
}

// The same instructions, as code for a machine.
pub spec fn as_machine_code<Op: Operation>(code: [Instruction<Op>]) -> [MachineInstruction<Op>] {
  code.map(instruction => MachineInstruction.plain(instruction))
}

// Trees. Each function returns none if they use a name that isn't defined, define one twice, or
// have the wrong number of arguments or values somewhere.

pub spec data Scope<Op: Operation> { input_count: Int, temporaries: SpecMap<Int, Value<Op>> }

pub spec fn empty_scope<Op: Operation>(input_count: Int) -> Scope<Op> {
  Scope { input_count, temporaries: SpecMap<Int, Value<Op>>() }
}

pub spec fn Scope.with_temporary(self, number: Int, value: Value<Op>) -> Scope<Op> {
  Scope { ..self, temporaries: @temporaries.with_entry(number, value) }
}

pub spec data Progress<Op: Operation> { scope: Scope<Op>, effects: List<Call<Op>> }

pub spec fn evaluate<Op: Operation>(trees: Trees<Op>) -> State<Op>? {
  done = try after_statements(trees.statements, trees.input_count)
  evaluate_each(trees.results, done.scope, done.effects)
}

pub spec fn after_statements<Op: Operation>(
  statements: [Statement<Op>],
  input_count: Int,
) -> Progress<Op>? {
  if statements.size == 0 {
    return Progress<Op> { scope: empty_scope<Op>(input_count), effects: [] }
  }

  before = try after_statements(statements[..statements.size - 1], input_count)
  last = statements[statements.size - 1]
  state = try evaluate_one(last.value, before.scope, before.effects)
  if state.values.size != last.targets.size { return none }
  Progress {
    scope: try with_targets(before.scope, last.targets, state.values),
    effects: state.effects,
  }
}

// Gives each target the value at the same position.
pub spec fn with_targets<Op: Operation>(
  scope: Scope<Op>,
  targets: [Size?],
  values: [Value<Op>],
) -> Scope<Op>? {
  if targets.size == 0 { return scope }
  last = targets.size - 1
  before = try with_targets(scope, targets[..last], values)
  number = targets[last] else return before
  if last >= values.size or before.temporaries.has(number) { return none }
  before.with_temporary(number, values[last])
}

pub spec fn evaluate_one<Op: Operation>(
  expression: Expression<Op>,
  scope: Scope<Op>,
  effects: [Call<Op>],
) -> State<Op>? {
  match expression {
    :input(number) => if number < scope.input_count {
      State<Op> { values: [Value<Op>.input(number)], effects }
    } else {
      none
    }
    :temporary(number) => State<Op> { values: [try scope.temporaries.get(number)], effects }
    :call(op, arguments) => {
      if arguments.size != op.signature().takes { return none }
      called(op, try evaluate_each(arguments, scope, effects))
    }
  }
}

// Evaluates expressions from left to right. Each has to give one value.
pub spec fn evaluate_each<Op: Operation>(
  expressions: [Expression<Op>],
  scope: Scope<Op>,
  effects: [Call<Op>],
) -> State<Op>? {
  if expressions.size == 0 { return State<Op> { values: [], effects } }
  before = try evaluate_each(expressions[..expressions.size - 1], scope, effects)
  last = try evaluate_one(expressions[expressions.size - 1], scope, before.effects)
  if last.values.size != 1 { return none }
  State { ..last, values: before.values + last.values }
}

// The first `count` expressions are in0, then in1, and so on.
pub spec fn begins_with_inputs<Op: Operation>(expressions: [Expression<Op>], count: Int) -> Bool {
  0 <= count <= expressions.size
    and every at in 0..count { expressions[at] is :input(number) and number == at }
}

// No more than `limit` calls enclose one another. A call without arguments doesn't count.
pub spec fn is_nested_within<Op: Operation>(trees: Trees<Op>, limit: Int) -> Bool {
  (every statement in trees.statements { fits(statement.value, limit) })
    and every expression in trees.results { fits(expression, limit) }
}

// The same, for one expression.
pub spec fn fits<Op: Operation>(expression: Expression<Op>, room: Int) -> Bool {
  :call(_, arguments) = expression else return true
  every argument in arguments { room > 0 and fits(argument, room - 1) }
}

// The registers that are enough: the most inputs and temporaries that exist and will still be used,
// at the start or after any statement.

pub spec fn enough_registers<Op: Operation>(trees: Trees<Op>) -> Int {
  most_needed(trees, trees.statements.size)
}

// The largest count until this many statements are done.
pub spec fn most_needed<Op: Operation>(trees: Trees<Op>, done: Int) -> Int {
  require 0 <= done <= trees.statements.size

  names = names_after(trees.statements[..done], trees.input_count)
  needed = names.count(name => uses_from(trees, done, name) > 0)
  if done == 0 { needed } else { max(needed, most_needed(trees, done - 1)) }
}

// `blank` stands for a `_`, which nothing can use.
pub spec type Name = input(Int) | temporary(Int) | blank

pub spec fn names_after<Op: Operation>(statements: [Statement<Op>], input_count: Int) -> [Name] {
  if statements.size == 0 {
    return range_list(0, input_count).map(number => Name.input(number))
  }

  last = statements.size - 1
  names_after(statements[..last], input_count)
    + statements[last].targets.map(target => name_of(target))
}

pub spec fn name_of(target: Size?) -> Name {
  if target is some(number) { :temporary(number) } else { :blank }
}

// How often a name is used by the statements from `first` on, and by the results.
pub spec fn uses_from<Op: Operation>(trees: Trees<Op>, first: Int, name: Name) -> Int {
  require 0 <= first <= trees.statements.size
  decreases trees.statements.size - first

  if first == trees.statements.size { return uses_in_each(trees.results, name) }
  uses_in_one(trees.statements[first].value, name) + uses_from(trees, first + 1, name)
}

pub spec fn uses_in_one<Op: Operation>(expression: Expression<Op>, name: Name) -> Int {
  match expression {
    :input(number) => Int(name == :input(number))
    :temporary(number) => Int(name == :temporary(number))
    :call(_, arguments) => uses_in_each(arguments, name)
  }
}

pub spec fn uses_in_each<Op: Operation>(expressions: [Expression<Op>], name: Name) -> Int {
  if expressions.size == 0 { return 0 }
  last = expressions.size - 1
  uses_in_each(expressions[..last], name) + uses_in_one(expressions[last], name)
}

// How long code with registers is with every store and load left in. It has a store or a drop for
// each input and target, a load for each use of a name, and an instruction for each call.
pub spec fn full_length<Op: Operation>(trees: Trees<Op>) -> Int {
  names = names_after(trees.statements, trees.input_count)
  names.size + names.map(name => uses_from(trees, 0, name)).sum() + work_of_trees(trees).size
}

// The work that's done. Neither code nor trees can branch or loop, so a run makes each call that's
// written exactly once. These list the operations in that order, with side effects or without.

pub spec fn work_of_code<Op: Operation>(code: [Instruction<Op>]) -> [Op] {
  if code.size == 0 { return [] }
  before = work_of_code(code[..code.size - 1])
  if code[code.size - 1] is :apply(op) { before + [op] } else { before }
}

pub spec fn work_of_machine_code<Op: Operation>(code: [MachineInstruction<Op>]) -> [Op] {
  if code.size == 0 { return [] }
  before = work_of_machine_code(code[..code.size - 1])
  if code[code.size - 1] is :plain(:apply(op)) { before + [op] } else { before }
}

pub spec fn work_of_trees<Op: Operation>(trees: Trees<Op>) -> [Op] {
  work_of_statements(trees.statements) + work_of_each(trees.results)
}

pub spec fn work_of_statements<Op: Operation>(statements: [Statement<Op>]) -> [Op] {
  if statements.size == 0 { return [] }
  last = statements.size - 1
  work_of_statements(statements[..last]) + work_of_one(statements[last].value)
}

pub spec fn work_of_one<Op: Operation>(expression: Expression<Op>) -> [Op] {
  if expression is :call(op, arguments) { work_of_each(arguments) + [op] } else { [] }
}

pub spec fn work_of_each<Op: Operation>(expressions: [Expression<Op>]) -> [Op] {
  if expressions.size == 0 { return [] }
  last = expressions.size - 1
  work_of_each(expressions[..last]) + work_of_one(expressions[last])
}

// How many of the calls are of this operation.
pub spec fn times<Op: Operation>(work: [Op], op: Op) -> Int {
  work.count(each => identical(each, op))
}

// Code that runs has stored to each register that it loads.
pub proof fn running_code_stores_first<Op: Operation>(
  code: [MachineInstruction<Op>],
  stack: [Value<Op>],
) {
  decreases code.size
  claim if run_machine_on(code, stack) is some(state) {
    stores_before_loading(code)
      and every register: Size { state.registers.has(register) == stores_to(code, register) }
  }

  if code.size > 0 { running_code_stores_first(code[..code.size - 1], stack) }
}

// Code without registers does the same on a machine that has them.
pub proof fn plain_code_means_the_same<Op: Operation>(code: [Instruction<Op>], input_count: Int) {
  decreases code.size
  claim identical(run_machine(as_machine_code(code), input_count), run(code, input_count))
  claim identical(work_of_machine_code(as_machine_code(code)), work_of_code(code))

  if code.size > 0 {
    plain_code_means_the_same(code[..code.size - 1], input_count)
  }
}

// Later statements only add names.
pub proof fn names_stay<Op: Operation>(statements: [Statement<Op>], input_count: Int, done: Int) {
  require 0 <= done <= statements.size
  decreases statements.size

  spec early = names_after(statements[..done], input_count)
  spec all = names_after(statements, input_count)
  claim early.size <= all.size and identical(all[..early.size], early)

  if done < statements.size {
    names_stay(statements[..statements.size - 1], input_count, done)
  }
}
