// Counts the inputs that code reaches for and the values that it holds, by following the height of
// the stack. It keeps none of the values.
import ../meaning {
  machine_runs_within, run, run_machine_on, runs_within, stores_before_loading, stores_to,
}
import ../stacktrees { Instruction, MachineInstruction, Operation, Signature }

// How many inputs some instructions reach for, how many values they leave in their place, and the
// most that they hold when they start on just those inputs. Each instruction's counts fit in an
// Int, but their sums may not.
pub data Reach { inputs: i128 = 0, height: i128 = 0, peak: i128 = 0 }

pub inline fn Reach.input_count(self) -> Int { Int(min(@inputs, Int.max_value())) }

pub inline fn Reach.value_count(self) -> Int { Int(min(@peak, Int.max_value())) }

pub fn reach_of<Op: Operation>(code: [Instruction<Op>]) -> Reach {
  claim result.is_bounded(code.size) and result.is_of(code)

  var reach = Reach {}
  for at, instruction in code {
    invariant reach.is_bounded(at)
    invariant reach.is_of(code[..at])

    reach.step(instruction, op => op.signature())
  }

  reach
}

pub fn machine_reach_of<Op: Operation>(code: [MachineInstruction<Op>]) -> Reach {
  claim result.is_bounded(code.size)
  claim if stores_before_loading(code) { result.is_of_machine_code(code) }

  var reach = Reach {}
  for at, instruction in code {
    invariant reach.is_bounded(at)
    invariant if stores_before_loading(code) { reach.is_of_machine_code(code[..at]) }

    reach.machine_step(instruction, op => op.signature())
  }

  reach
}

pub inline fn Reach.machine_step<Op: Operation>(
  edit self,
  instruction: MachineInstruction<Op>,
  signature_of: fn(Op) -> Signature,
) {
  match instruction {
    :plain(plain) => @step(plain, signature_of)
    :store(_) => @add(1, 0)
    :load(_) => @add(0, 1)
  }
}

// A signature may be slow to work out, so this asks the caller, who may want to keep it.
pub inline fn Reach.step<Op: Operation>(
  edit self,
  instruction: Instruction<Op>,
  signature_of: fn(Op) -> Signature,
) {
  match instruction {
    :apply(op) => {
      signature = signature_of(op)
      @add(signature.takes, signature.gives)
    }
    :drop => @add(1, 0)
    :dup => @add(1, 2)
    :over => @add(2, 3)
    :swap => @add(2, 2)
    :rot => @add(3, 3)
    :pick(depth) => @add(depth + 1, depth + 2)
    :roll(depth) => @add(depth + 1, depth + 1)
  }
}

// An instruction reaches `takes` values, and leaves `gives` in their place.
inline fn Reach.add(edit self, takes: Int, gives: Int) {
  if @height < takes {
    // These inputs have been there from the start, below all that was held so far.
    @inputs += takes - @height
    @peak += takes - @height
    @height = takes
  }

  @height += gives - takes
  @peak = max(@peak, @height)
}

// No instruction reaches for more than 2^57 values, or leaves more than 2^58.
pub spec fn Reach.is_bounded(self, instruction_count: Int) -> Bool {
  0 <= @inputs <= instruction_count * (1 << 57)
    and 0 <= @height <= instruction_count * (1 << 58)
    and max(@inputs, @height) <= @peak <= instruction_count * (1 << 59)
}

// The code runs on any stack that has these inputs, and on no other. Values below them take room.
pub spec fn Reach.is_of<Op: Operation>(self, code: [Instruction<Op>]) -> Bool {
  every count in 0..=Int.max_value() {
    if run(code, count) is some(state) {
      count >= @inputs and state.values.size == count - @inputs + @height and every room: Int {
        runs_within(code, count, room) == (room >= count - @inputs + @peak)
      }
    } else {
      count < @inputs
    }
  }
}

pub spec fn Reach.is_of_machine_code<Op: Operation>(self, code: [MachineInstruction<Op>]) -> Bool {
  every count in 0..=Int.max_value() {
    if run_machine_on(code, meaning.inputs<Op>(count)) is some(state) {
      count >= @inputs
        and state.stack.values.size == count - @inputs + @height
        and (every room: Int {
          machine_runs_within(code, count, room) == (room >= count - @inputs + @peak)
        })
        and every register: Size { state.registers.has(register) == stores_to(code, register) }
    } else {
      count < @inputs
    }
  }
}
