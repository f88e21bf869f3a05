// Follows the height of the stack through some code, without keeping any of its values.
import ../meaning {
  machine_runs_within, run, run_machine_on, runs_within, stores_before_loading, stores_to,
}
import ../stacktrees { Instruction, MachineInstruction, Operation }

// How many inputs some instructions reach for, how many values they leave in their place, and the
// most that they hold when they start on just those inputs. Each instruction's counts fit in an
// Int, but their sums may not.
pub data Reach { inputs: i128 = 0, height: i128 = 0, peak: i128 = 0 }

pub inline fn Reach.input_count(self) -> Int { Int(min(@inputs, Int.max_value())) }

pub inline fn Reach.value_count(self) -> Int { Int(min(@peak, Int.max_value())) }

pub fn reach_of<Op: Operation>(code: [Instruction<Op>]) -> Reach {
  claim result.is_bounded(code.size) and result.is_of(code)

  var reach = Reach {}
  for at, instruction in code {
    invariant reach.is_bounded(at)
    invariant reach.is_of(code[..at])

    (takes, gives) = stack_effect(instruction)
    reach.add(takes, gives)
  }

  reach
}

pub fn machine_reach_of<Op: Operation>(code: [MachineInstruction<Op>]) -> Reach {
  claim result.is_bounded(code.size)
  claim if stores_before_loading(code) { result.is_of_machine_code(code) }

  var reach = Reach {}
  for at, instruction in code {
    invariant reach.is_bounded(at)
    invariant if stores_before_loading(code) { reach.is_of_machine_code(code[..at]) }

    (takes, gives) = match instruction {
      :plain(plain) => stack_effect(plain)
      :store(_) => (1, 0)
      :load(_) => (0, 1)
    }

    reach.add(takes, gives)
  }

  reach
}

inline fn Reach.add(edit self, takes: Int, gives: Int) {
  if @height < takes {
    // These inputs have been there from the start, below all that was held so far.
    @inputs += takes - @height
    @peak += takes - @height
    @height = takes
  }

  @height += gives - takes
  @peak = max(@peak, @height)
}

// Returns how many values an instruction reaches, and how many it leaves in their place.
fn stack_effect<Op: Operation>(instruction: Instruction<Op>) -> (Int, Int) {
  match instruction {
    :apply(op) => (op.signature().takes, op.signature().gives)
    :drop => (1, 0)
    :dup => (1, 2)
    :over => (2, 3)
    :swap => (2, 2)
    :rot => (3, 3)
    :pick(depth) => (depth + 1, depth + 2)
    :roll(depth) => (depth + 1, depth + 1)
  }
}

// No instruction reaches for more than 2^57 values, or leaves more than 2^58.
pub spec fn Reach.is_bounded(self, instruction_count: Int) -> Bool {
  0 <= @inputs <= instruction_count * (1 << 57)
    and 0 <= @height <= instruction_count * (1 << 58)
    and max(@inputs, @height) <= @peak <= instruction_count * (1 << 59)
}

// The code runs on any stack that has these inputs, and on no other. Values below them take room.
pub spec fn Reach.is_of<Op: Operation>(self, code: [Instruction<Op>]) -> Bool {
  every count in 0..=Int.max_value() {
    if run(code, count) is some(state) {
      count >= @inputs and state.values.size == count - @inputs + @height and every room: Int {
        runs_within(code, count, room) == (room >= count - @inputs + @peak)
      }
    } else {
      count < @inputs
    }
  }
}

pub spec fn Reach.is_of_machine_code<Op: Operation>(self, code: [MachineInstruction<Op>]) -> Bool {
  every count in 0..=Int.max_value() {
    if run_machine_on(code, meaning.inputs<Op>(count)) is some(state) {
      count >= @inputs
        and state.stack.values.size == count - @inputs + @height
        and (every room: Int {
          machine_runs_within(code, count, room) == (room >= count - @inputs + @peak)
        })
        and every register: Size { state.registers.has(register) == stores_to(code, register) }
    } else {
      count < @inputs
    }
  }
}
