import stacktrees {
  MachineInstruction, inputs_needed, machine_inputs_needed, machine_values_held, to_code, to_trees,
  values_held,
}
import ./helpers/drawn_code { MachineSketch, Sketch, Stray, code_of, with_stray_loads }
import ./helpers/interpreter { run, run_with_registers, sample_inputs }
import ./helpers/words { many_calls, parse, parse_with_registers }

fn values_of(source: Str) -> Int { values_held(parse(source)) }

test values_of {
  ""                   => 0
  "drop drop 1"        => 2
  "1 drop add"         => 3
  "1 2 3 add add add"  => 4
  "mouse clamp"        => 3
  "tick"               => 0
  "pick:1000000000000" => 1_000_000_000_002
}

fn machine_values_of(source: Str) -> Int { machine_values_held(parse_with_registers(source)) }

test machine_values_of {
  ""                           => 0
  "1 store:0 2 store:1 load:0" => 1
  "load:7 load:7"              => 2
  "load:7 drop store:0"        => 2
  "pick:1000000000000"         => 1_000_000_000_002
}

test "new code may hold more values than the old" {
  code = parse("1 2 swap sub 3 swap sub 4 swap sub 5 swap sub")
  expect values_held(code) == 2

  nested = to_code(to_trees(code))
  expect nested == parse("5 4 3 2 1 sub sub sub sub") and values_held(nested) == 5

  flat = to_code(to_trees(code, max_nesting: 1))
  expect flat == parse("2 1 sub 3 swap sub 4 swap sub 5 swap sub") and values_held(flat) == 2
}

test "the count is the highest that a real stack gets" (sketches: List<Sketch>) {
  code = code_of(sketches)
  inputs = sample_inputs(inputs_needed(code))
  var highest = 0
  for end in 0..=code.size { highest = max(highest, run(code[..end], inputs).stack.size) }
  expect values_held(code) == highest
}

test "so it is with registers, even if they're loaded too soon" (
  sketches: List<MachineSketch>,
  strays: List<Stray>,
) {
  code = with_stray_loads(sketches, strays)

  // This gives every register a value, and leaves the stack as it was.
  setup = parse_with_registers("1 store:0 1 store:1 1 store:2 1 store:3")
  inputs = sample_inputs(machine_inputs_needed(code))
  var highest = 0
  for end in 0..=code.size {
    highest = max(highest, run_with_registers(setup + code[..end], inputs).stack.size)
  }

  expect machine_values_held(code) == highest
}

test "a count that's too large for an Int is the largest Int" {
  unpacking = many_calls(0, Size.largest())
  packing = many_calls(Size.largest(), 0)
  expect values_held(unpacking[..127]) == 127 * Size.largest()

  code = each(unpacking, packing, unpacking + packing)
  expect values_held(code) == Int.max_value()
  expect machine_values_held(code.map(call => MachineInstruction.plain(call))) == Int.max_value()
}
