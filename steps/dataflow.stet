// Runs stack code symbolically. That removes the shuffles, stores and loads, and leaves the calls
// in their original order, each knowing where its arguments come from.
import ../meaning {
  MachineState, State, Value, applied, as_machine_code, called, is_first_fault, machine_stepped,
  picked, plain_code_means_the_same, rolled, run, run_machine, run_machine_on, stepped,
  stores_before_loading, stores_to, work_of_code, work_of_machine_code,
}
import ../stacktrees { Instruction, LoadBeforeStore, MachineInstruction, Operation, Signature }
import ./stack { Stack }
import ./surveying { Survey, are_calls_of, survey_of, survey_of_machine_code }

// An output is given by its call's position, and then by its own among that call's results.
pub type Source = input(Size) | output(Size, Size)

// `before` has the arguments' values, and the side effects that come before this call.
// Later steps read `signature`, and don't ask the operation again.
pub data Call<Op: Operation> {
  op: Op,
  signature: Signature,
  arguments: List<Source>,
  before: ProofOnly<State<Op>>,
}

pub data Dataflow<Op: Operation> { input_count: Size, calls: List<Call<Op>>, stack: List<Source> }

// A dataflow that's being made. The first `made_count` calls have their arguments, and the others
// are still to come.
type Runner<Op: Operation> {
  input_count: Size,
  calls: List<Call<Op>>,
  made_count: Size,
  stack: Stack<Source>,
}

pub fn dataflow_of<Op: Operation>(code: [Instruction<Op>]) -> Dataflow<Op> {
  claim result.is_sound() and identical(run(code, result.input_count), some(result.state()))
  claim identical(result.work(), work_of_code(code))
  claim every count: Size {
    (run(code, count) is not none) == (count >= result.input_count)
  }

  var runner = Runner.new(survey_of(code))
  spec input_count = runner.input_count
  proof plain_code_means_the_same(code, input_count)
  for at, instruction in code {
    invariant identical(run(code[..at], input_count), some(runner.state()))
    invariant are_calls_of(runner.calls, work_of_code(code))
    invariant runner.made_count == work_of_code(code[..at]).size

    // The lemma is about code with registers, and plain code is such code that uses none.
    proof first_instructions_run(as_machine_code(code), input_count, at + 1)
    proof plain_code_means_the_same(code[..at + 1], input_count)
    runner.step(instruction)
  }

  runner.finish()
}

pub fn dataflow_of_machine_code<Op: Operation>(code: [MachineInstruction<Op>]) -> Dataflow<Op>
    fails LoadBeforeStore {
  claim succeeds == stores_before_loading(code)
  claim if fails LoadBeforeStore(refusal) { is_first_fault(code, refusal) }
  claim if succeeds {
    result.is_sound() and identical(run_machine(code, result.input_count), some(result.state()))
  }

  claim if succeeds { identical(result.work(), work_of_machine_code(code)) }
  claim if succeeds {
    every count: Size {
      (run_machine(code, count) is not none) == (count >= result.input_count)
    }
  }

  // This comes first, so that bad code is refused even if its inputs wouldn't fit in memory.
  check_loads(code)

  var runner = Runner.new(survey_of_machine_code(code))
  spec input_count = runner.input_count
  var registers = Map<Size, Source>()
  spec stack = meaning.inputs<Op>(input_count)
  for at, instruction in code {
    invariant runner.is_sound() and runner.input_count == input_count
    invariant run_machine_on(code[..at], stack) is some(state) and runner.reaches(registers, state)
    invariant are_calls_of(runner.calls, work_of_machine_code(code))
    invariant runner.made_count == work_of_machine_code(code[..at]).size

    proof first_instructions_run(code, input_count, at + 1)
    spec state = run_machine_on(code[..at], stack) else meaning.machine_with(stack)
    runner.machine_step(edit registers, instruction, proof_only(state))
  }

  runner.finish()
}

fn check_loads<Op: Operation>(code: [MachineInstruction<Op>]) fails LoadBeforeStore {
  claim succeeds == stores_before_loading(code)
  claim if fails LoadBeforeStore(refusal) { is_first_fault(code, refusal) }

  var stored = Set<Size>()
  for position, instruction in code {
    invariant stores_before_loading(code[..position])
    invariant every register: Size {
      stored.has(register) == stores_to(code[..position], register)
    }

    match instruction {
      :plain(_) => {}
      :store(register) => stored.add(register)
      :load(register) => if not stored.has(register) { fail LoadBeforeStore { register, position } }
    }
  }
}

fn Runner.new(take survey: Survey<Op>) -> Runner<Op> {
  input_count = survey.input_count
  stack = Stack.new(List.filled_by(input_count, number => Source.input(number)))
  Runner { input_count, calls: take survey.calls, made_count: 0, stack }
}

fn Runner.finish(take self) -> Dataflow<Op> {
  sources = @stack.pop_many(@stack.size())
  Dataflow { input_count: @input_count, calls: take @calls, stack: sources }
}

// `state` is where the code has got to.
fn Runner.machine_step(
  edit self,
  edit registers: Map<Size, Source>,
  instruction: MachineInstruction<Op>,
  state: ProofOnly<MachineState<Op>>,
) {
  proved require @is_sound() and @reaches(registers, state)
  proved require machine_stepped(state, instruction) is not none
  proved require if instruction is :plain(:apply(op)) { @expects(op) }
  claim @is_sound() and @input_count == old @input_count
  claim machine_stepped(state, instruction) is some(next) and @reaches(registers, next)
  claim @keeps_calls(old self)
  claim @made_count == old @made_count + Int(instruction is :plain(:apply(_)))

  match instruction {
    :plain(plain) => @step(plain)
    :store(register) => registers[register] = @stack.remove(0)
    :load(register) => @stack.push(registers[register])
  }
}

fn Runner.step(edit self, instruction: Instruction<Op>) {
  proved require @is_sound() and stepped(@state(), instruction) is not none
  proved require if instruction is :apply(op) { @expects(op) }
  claim @is_sound() and @input_count == old @input_count
  claim identical(stepped((old self).state(), instruction), some(@state()))
  claim @keeps_calls(old self) and @made_count == old @made_count + Int(instruction is :apply(_))

  match instruction {
    :apply(op) => @apply(proof_only(op))
    :drop => @drop_top()
    :dup => @pick(0)
    :over => @pick(1)
    :pick(depth) => @pick(depth)
    :swap => @roll(1)
    :rot => @roll(2)
    :roll(depth) => @roll(depth)
  }
}

// Makes the next call, which is of `op`.
fn Runner.apply(edit self, op: ProofOnly<Op>) {
  proved require @is_sound() and @expects(op) and op.signature().takes <= @stack.values().size
  claim @is_sound() and @input_count == old @input_count
  claim identical(applied((old self).state(), op), some(@state()))
  claim @keeps_calls(old self) and @made_count == old @made_count + 1

  spec start = self
  spec first = @stack.values().size - op.signature().takes
  spec before = State { ..start.state(), values: start.state().values[first..] }
  at = @made_count
  edit call = @calls[at]
  call.arguments = @stack.pop_many(call.signature.takes)
  call.before = proof_only(before)
  @stack.append(List.filled_by(call.signature.gives, index => Source.output(at, index)))
  @made_count += 1
  prove identical(@made(), start.made() + [@calls[at]])
  prove every source in start.stack.values() {
    identical(value_of(@made(), source), value_of(start.made(), source))
  }

  prove every earlier in 0..at { is_sound_at(@made(), earlier, @input_count) }
  prove is_sound_at(@made(), at, @input_count)
  prove identical(@state().values, start.state().values[..first] + called(op, before).values)
}

fn Runner.drop_top(edit self) {
  proved require @is_sound() and @stack.values().size > 0
  claim @is_sound() and @input_count == old @input_count
  claim identical(meaning.dropped((old self).state()), some(@state()))

  _ = @stack.remove(0)
}

fn Runner.pick(edit self, depth: Size) {
  proved require @is_sound() and depth < @stack.values().size
  claim @is_sound() and @input_count == old @input_count
  claim identical(picked((old self).state(), depth), some(@state()))

  @stack.push(@stack.get(depth))
}

fn Runner.roll(edit self, depth: Size) {
  proved require @is_sound() and depth < @stack.values().size
  claim @is_sound() and @input_count == old @input_count
  claim identical(rolled((old self).state(), depth), some(@state()))

  source = @stack.remove(depth)
  @stack.push(source)
}

// The claims are written in terms of these definitions.

pub spec fn Dataflow.state(self) -> State<Op> { state_of(@calls, @stack) }

pub spec fn Dataflow.work(self) -> [Op] { @calls.map(call => call.op) }

pub spec fn Dataflow.is_sound(self) -> Bool { are_sound(@calls, @stack, @input_count) }

spec fn Runner.made(self) -> [Call<Op>] { @calls[..min(@made_count, @calls.size)] }

spec fn Runner.state(self) -> State<Op> { state_of(@made(), @stack.values()) }

spec fn Runner.is_sound(self) -> Bool {
  @made_count <= @calls.size and are_sound(@made(), @stack.values(), @input_count)
}

// The next call is of this operation.
spec fn Runner.expects(self, op: Op) -> Bool {
  @calls.get(@made_count) is some(call)
    and identical(call.op, op)
    and call.signature == op.signature()
}

// Later steps only give more calls their arguments, so a source in a register keeps its value.
spec fn Runner.keeps_calls(self, before: Runner<Op>) -> Bool {
  @calls.size == before.calls.size and every at, call in before.calls {
    identical(@calls[at].op, call.op)
      and @calls[at].signature == call.signature
      and if at < before.made_count { identical(@calls[at], call) }
  }
}

// The stack is the state's, and each register has the source of the value that it has there.
spec fn Runner.reaches(self, registers: Map<Size, Source>, state: MachineState<Op>) -> Bool {
  identical(@state(), state.stack) and every register: Size {
    if registers.get(register) is some(source) {
      is_made_before(@made(), source, @made_count, @input_count)
        and identical(state.registers.get(register), some(value_of(@made(), source)))
    } else {
      not state.registers.has(register)
    }
  }
}

pub spec fn state_of<Op: Operation>(calls: [Call<Op>], stack: [Source]) -> State<Op> {
  State { values: values_of(calls, stack), effects: effects_before(calls, calls.size) }
}

pub spec fn are_sound<Op: Operation>(calls: [Call<Op>], stack: [Source], input_count: Int) -> Bool {
  (every at in 0..calls.size { is_sound_at(calls, at, input_count) })
    and every source in stack { is_made_before(calls, source, calls.size, input_count) }
}

// A call's arguments come from earlier calls, and its `signature` and `before` are right.
pub spec fn is_sound_at<Op: Operation>(calls: [Call<Op>], at: Int, input_count: Int) -> Bool {
  require 0 <= at < calls.size

  call = calls[at]
  call.signature == call.op.signature()
    and call.arguments.size == call.op.signature().takes
    and (every source in call.arguments { is_made_before(calls, source, at, input_count) })
    and identical(call.before.values, values_of(calls, call.arguments))
    and identical(call.before.effects, effects_before(calls, at))
}

pub spec fn is_made_before<Op: Operation>(
  calls: [Call<Op>],
  source: Source,
  end: Int,
  input_count: Int,
) -> Bool {
  match source {
    :input(number) => number < input_count
    :output(at, index) => at < end and at < calls.size and index < calls[at].op.signature().gives
  }
}

pub spec fn effects_before<Op: Operation>(calls: [Call<Op>], at: Int) -> [meaning.Call<Op>] {
  if 0 < at <= calls.size { called(calls[at - 1].op, calls[at - 1].before).effects } else { [] }
}

pub spec fn values_of<Op: Operation>(calls: [Call<Op>], sources: [Source]) -> [Value<Op>] {
  sources.map(source => value_of(calls, source))
}

// A source that doesn't exist is given the value of an input that doesn't.
pub spec fn value_of<Op: Operation>(calls: [Call<Op>], source: Source) -> Value<Op> {
  match source {
    :input(number) => :input(number)
    :output(at, index) if at < calls.size and index < calls[at].op.signature().gives =>
      called(calls[at].op, calls[at].before).values[index]
    :output(_, _) => :input(-1)
  }
}

spec fn begins_with<Op: Operation>(work: [Op], start: [Op]) -> Bool {
  start.size <= work.size and identical(work[..start.size], start)
}

// If code has enough inputs, so do its first few instructions. They make its first few calls.
proof fn first_instructions_run<Op: Operation>(
  code: [MachineInstruction<Op>],
  input_count: Int,
  count: Int,
) {
  require 0 <= count <= code.size
  decreases code.size
  claim if run_machine(code, input_count) is not none {
    run_machine(code[..count], input_count) is not none
  }

  claim begins_with(work_of_machine_code(code), work_of_machine_code(code[..count]))

  if count < code.size {
    first_instructions_run(code[..code.size - 1], input_count, count)
  }
}
