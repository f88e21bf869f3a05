// Follows the height of the stack through some code, without keeping any of its values. This is the
// only place where opening or counting code asks for a signature, which may be slow to work out.
import ../meaning {
  machine_runs_within, run, run_machine_on, runs_within, stores_before_loading, stores_to,
  work_of_code, work_of_machine_code,
}
import ../stacktrees { Instruction, MachineInstruction, Operation, Signature }

// How many inputs some instructions reach for, how many values they leave in their place, and the
// most that they hold when they start on just those inputs. Each instruction's counts fit in an
// Int, but their sums may not.
pub data Reach {
  inputs: i128 = 0,
  height: i128 = 0,
  peak: i128 = 0,
  keeps_signatures: Bool,
  signatures: List<Signature> = [],  // Those of the calls, in order, if they're kept.
}

pub inline fn Reach.input_count(self) -> Int { Int(min(@inputs, Int.max_value())) }

pub inline fn Reach.value_count(self) -> Int { Int(min(@peak, Int.max_value())) }

pub fn reach_of<Op: Operation>(code: [Instruction<Op>], keeps_signatures: Bool = false) -> Reach {
  claim result.is_bounded(code.size) and result.is_of(code)
  claim if keeps_signatures { are_signatures_of(result.signatures, work_of_code(code)) }

  var reach = Reach { keeps_signatures }
  for at, instruction in code {
    invariant reach.is_bounded(at)
    invariant reach.is_of(code[..at])
    invariant if keeps_signatures {
      are_signatures_of(reach.signatures, work_of_code(code[..at]))
    }

    reach.step(instruction)
  }

  reach
}

pub fn machine_reach_of<Op: Operation>(
  code: [MachineInstruction<Op>],
  keeps_signatures: Bool = false,
) -> Reach {
  claim result.is_bounded(code.size)
  claim if stores_before_loading(code) { result.is_of_machine_code(code) }
  claim if keeps_signatures {
    are_signatures_of(result.signatures, work_of_machine_code(code))
  }

  var reach = Reach { keeps_signatures }
  for at, instruction in code {
    invariant reach.is_bounded(at)
    invariant if stores_before_loading(code) { reach.is_of_machine_code(code[..at]) }
    invariant if keeps_signatures {
      are_signatures_of(reach.signatures, work_of_machine_code(code[..at]))
    }

    match instruction {
      :plain(plain) => reach.step(plain)
      :store(_) => reach.add(1, 0)
      :load(_) => reach.add(0, 1)
    }
  }

  reach
}

inline fn Reach.step<Op: Operation>(edit self, instruction: Instruction<Op>) {
  match instruction {
    :apply(op) => {
      signature = op.signature()
      if @keeps_signatures { @signatures.push(signature) }
      @add(signature.takes, signature.gives)
    }
    :drop => @add(1, 0)
    :dup => @add(1, 2)
    :over => @add(2, 3)
    :swap => @add(2, 2)
    :rot => @add(3, 3)
    :pick(depth) => @add(depth + 1, depth + 2)
    :roll(depth) => @add(depth + 1, depth + 1)
  }
}

// An instruction reaches `takes` values, and leaves `gives` in their place.
inline fn Reach.add(edit self, takes: Int, gives: Int) {
  if @height < takes {
    // These inputs have been there from the start, below all that was held so far.
    @inputs += takes - @height
    @peak += takes - @height
    @height = takes
  }

  @height += gives - takes
  @peak = max(@peak, @height)
}

pub spec fn are_signatures_of<Op: Operation>(signatures: [Signature], work: [Op]) -> Bool {
  signatures.size == work.size and every at, op in work { signatures[at] == op.signature() }
}

// No instruction reaches for more than 2^57 values, or leaves more than 2^58.
pub spec fn Reach.is_bounded(self, instruction_count: Int) -> Bool {
  0 <= @inputs <= instruction_count * (1 << 57)
    and 0 <= @height <= instruction_count * (1 << 58)
    and max(@inputs, @height) <= @peak <= instruction_count * (1 << 59)
}

// The code runs on any stack that has these inputs, and on no other. Values below them take room.
pub spec fn Reach.is_of<Op: Operation>(self, code: [Instruction<Op>]) -> Bool {
  every count in 0..=Int.max_value() {
    if run(code, count) is some(state) {
      count >= @inputs and state.values.size == count - @inputs + @height and every room: Int {
        runs_within(code, count, room) == (room >= count - @inputs + @peak)
      }
    } else {
      count < @inputs
    }
  }
}

pub spec fn Reach.is_of_machine_code<Op: Operation>(self, code: [MachineInstruction<Op>]) -> Bool {
  every count in 0..=Int.max_value() {
    if run_machine_on(code, meaning.inputs<Op>(count)) is some(state) {
      count >= @inputs
        and state.stack.values.size == count - @inputs + @height
        and (every room: Int {
          machine_runs_within(code, count, room) == (room >= count - @inputs + @peak)
        })
        and every register: Size { state.registers.has(register) == stores_to(code, register) }
    } else {
      count < @inputs
    }
  }
}
