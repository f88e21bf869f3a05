// A plain interpreter, which says what code and trees should do. It calls nothing of the
// package's.
import stacktrees { Expression, Instruction, MachineInstruction, Trees }
import ./words { Word }

pub data Call { name: Text, arguments: List<u64> }

// What a run left behind. `computed` lists the calls that have no side effects.
pub data Outcome { stack: List<u64>, effects: List<Call> = [], computed: List<Call> = [] }

pub data Underflow {}

pub data EmptyRegister { register: Size, position: Size }

pub data Malformed {}

// Returns a stack of values that all differ.
pub fn sample_inputs(count: Int) -> List<u64> { List.filled_by(count, at => mix(1, u64(at))) }

pub fn run(code: [Instruction<Word>], inputs: [u64]) -> Outcome {
  var outcome = Outcome { stack: copy inputs }
  for instruction in code { outcome.step(instruction) }
  outcome
}

pub fn run_with_registers(code: [MachineInstruction<Word>], inputs: [u64]) -> Outcome {
  var outcome = Outcome { stack: copy inputs }, registers = Map<Size, u64>()
  for position, instruction in code {
    match instruction {
      :plain(plain) => outcome.step(plain)
      :store(register) => registers[register] = outcome.remove(0)
      :load(register) =>
        outcome.stack.push(registers.get(register) else fail EmptyRegister { register, position })
    }
  }

  outcome
}

fn Outcome.step(edit self, instruction: Instruction<Word>) {
  match instruction {
    :apply(word) => {
      var arguments = List<u64>()
      for _ in 0..word.shape.takes { arguments.insert(0, @remove(0)) }
      results = @call(word, arguments)
      @stack.extend(results)
    }
    :drop => _ = @remove(0)
    :dup => @pick(0)
    :over => @pick(1)
    :pick(depth) => @pick(depth)
    :swap => @roll(1)
    :rot => @roll(2)
    :roll(depth) => @roll(depth)
  }
}

pub fn evaluate(trees: Trees<Word>, inputs: [u64]) -> Outcome {
  var outcome = Outcome { stack: [] }, temporaries = Map<Size, u64>()
  for statement in trees.statements {
    values = outcome.values_of(statement.value, inputs, temporaries)
    if values.size != statement.targets.size { fail Malformed {} }
    for at, target in statement.targets {
      number = target else continue
      if temporaries.has(number) { fail Malformed {} }
      temporaries[number] = values[at]
    }
  }

  results = outcome.value_of_each(trees.results, inputs, temporaries)
  Outcome { ..outcome, stack: results }
}

// Returns how many calls enclose one another at the deepest point. A leaf doesn't count.
pub fn nesting_of(trees: Trees<Word>) -> Int {
  deepest_of(trees.statements.map(statement => statement.value) + trees.results)
}

fn deepest_of(expressions: [Expression<Word>]) -> Int {
  var deepest = 0
  for expression in expressions {
    if expression is :call(_, arguments) and not arguments.is_empty() {
      deepest = max(deepest, 1 + deepest_of(arguments))
    }
  }

  deepest
}

fn Outcome.values_of(
  edit self,
  expression: Expression<Word>,
  inputs: [u64],
  temporaries: Map<Size, u64>,
) -> List<u64> fails Malformed {
  match expression {
    :input(number) => [inputs.get(number) else fail Malformed {}]
    :temporary(number) => [temporaries.get(number) else fail Malformed {}]
    :call(word, arguments) => {
      if arguments.size != word.shape.takes { fail Malformed {} }
      values = @value_of_each(arguments, inputs, temporaries)
      @call(word, values)
    }
  }
}

fn Outcome.value_of_each(
  edit self,
  expressions: [Expression<Word>],
  inputs: [u64],
  temporaries: Map<Size, u64>,
) -> List<u64> fails Malformed {
  var values = List<u64>()
  for expression in expressions {
    [value] = @values_of(expression, inputs, temporaries) else fail Malformed {}
    values.push(value)
  }

  values
}

// Each result is a hash of the call, and for a side effect, of how many came before it. So a wrong
// operation, argument or order shows in the values.
fn Outcome.call(edit self, word: Word, arguments: [u64]) -> List<u64> {
  var hash: u64 = 2
  for byte in word.name.bytes { hash = mix(hash, byte) }
  for argument in arguments { hash = mix(hash, argument) }
  call = Call { name: word.name, arguments: copy arguments }
  if word.shape.has_side_effects {
    hash = mix(hash, u64(@effects.size))
    @effects.push(call)
  } else {
    @computed.push(call)
  }

  List.filled_by(word.shape.gives, at => mix(hash, u64(at)))
}

fn Outcome.remove(edit self, depth: Int) -> u64 {
  if depth >= @stack.size { fail Underflow {} }
  @stack.remove(@stack.size - 1 - depth)
}

fn Outcome.pick(edit self, depth: Int) {
  value = @stack.get(@stack.size - 1 - depth) else fail Underflow {}
  @stack.push(value)
}

fn Outcome.roll(edit self, depth: Int) {
  value = @remove(depth)
  @stack.push(value)
}

fn mix(hash: u64, value: u64) -> u64 {
  mixed = ((hash *% 0x9e37_79b9_7f4a_7c15) +% value) *% 0xbf58_476d_1ce4_e5b9
  mixed ^ (mixed >> 31)
}
