// Each signature is asked for once. These words work theirs out from their bodies, so if each level
// asked even twice, the fortieth would ask for the first one's a trillion times.
import stacktrees {
  Instruction, MachineInstruction, Operation, Signature, Trees, inputs_needed,
  machine_code_to_trees, machine_inputs_needed, machine_values_held, to_trees, values_held,
}

type Way = trees | machine_trees | inputs | machine_inputs | values | machine_values

type Op = one | add | word(Way, Code)

type Code = List<Instruction<Op>>

Op is Operation {
  // allow(may-not-terminate): Each call is for a word inside this one's body.
  fn signature(self) -> Signature {
    match self {
      :one => Signature { takes: 0, gives: 1 }
      :add => Signature { takes: 2, gives: 1 }
      :word(way, body) => signature_of(body, way)
    }
  }
}

// Every body here gives one value, and holds one more than it takes.
fn signature_of(code: Code, way: Way) -> Signature {
  machine_code = code.map(instruction => MachineInstruction.plain(instruction))
  match way {
    :trees => of_trees(to_trees(code))
    :machine_trees =>
      of_trees(machine_code_to_trees(machine_code) catch _ { panic("it has no loads") })
    :inputs => Signature { takes: inputs_needed(code), gives: 1 }
    :machine_inputs => Signature { takes: machine_inputs_needed(machine_code), gives: 1 }
    :values => Signature { takes: values_held(code) - 1, gives: 1 }
    :machine_values => Signature { takes: machine_values_held(machine_code) - 1, gives: 1 }
  }
}

fn of_trees(trees: Trees<Op>) -> Signature {
  Signature { takes: trees.input_count, gives: trees.results.size }
}

test "the fortieth word opens, where each is the one before it and then 1 add" {
  way = each(Way.all)
  var code = Code()
  for _ in 0..40 {
    code = [:apply(:word(way, code + [:apply(:one), :apply(:add)]))]
  }

  expect signature_of(code, if way is :machine_trees { way } else { :trees })
    == Signature { takes: 1, gives: 1 }
}
