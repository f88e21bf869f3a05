// The first pass over code that's opened as trees, which lists its calls and counts its inputs. No
// later step asks for a signature, so each is only asked for once.
import ../meaning {
  State, run, run_machine, stores_before_loading, work_of_code, work_of_machine_code,
}
import ../stacktrees { Instruction, MachineInstruction, Operation, Signature }
import ./dataflow { Call }
import ./reaching { Reach }
import ./sizes { to_size }

// The calls have no arguments yet.
pub data Survey<Op: Operation> { input_count: Size, calls: List<Call<Op>> }

pub fn survey_of<Op: Operation>(code: [Instruction<Op>]) -> Survey<Op> {
  claim are_calls_of(result.calls, work_of_code(code))
  claim every count: Size {
    (run(code, count) is not none) == (count >= result.input_count)
  }

  var reach = Reach {}, calls = List<Call<Op>>()
  for at, instruction in code {
    invariant reach.is_bounded(at) and reach.is_of(code[..at])
    invariant are_calls_of(calls, work_of_code(code[..at]))

    reach.step(instruction, op => add_call(edit calls, op))
  }

  Survey { input_count: to_size(reach.input_count()), calls }
}

pub fn survey_of_machine_code<Op: Operation>(code: [MachineInstruction<Op>]) -> Survey<Op> {
  proved require stores_before_loading(code)
  claim are_calls_of(result.calls, work_of_machine_code(code))
  claim every count: Size {
    (run_machine(code, count) is not none) == (count >= result.input_count)
  }

  var reach = Reach {}, calls = List<Call<Op>>()
  for at, instruction in code {
    invariant reach.is_bounded(at) and reach.is_of_machine_code(code[..at])
    invariant are_calls_of(calls, work_of_machine_code(code[..at]))

    reach.machine_step(instruction, op => add_call(edit calls, op))
  }

  Survey { input_count: to_size(reach.input_count()), calls }
}

// Returns the new call's signature.
inline fn add_call<Op: Operation>(edit calls: List<Call<Op>>, op: Op) -> Signature {
  signature = op.signature()
  calls.push(Call {
    op,
    signature,
    arguments: [],
    before: proof_only(State<Op> { values: [], effects: [] }),
  })

  signature
}

// There's a call of each of these operations, in order, with its signature.
pub spec fn are_calls_of<Op: Operation>(calls: [Call<Op>], work: [Op]) -> Bool {
  calls.size == work.size and every at, call in calls {
    identical(call.op, work[at]) and call.signature == call.op.signature()
  }
}
