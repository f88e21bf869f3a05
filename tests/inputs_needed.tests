import stacktrees { MachineInstruction, inputs_needed, machine_inputs_needed }
import ./helpers/drawn_code { MachineSketch, Sketch, code_of, machine_code_of }
import ./helpers/interpreter { Underflow, run, run_with_registers, sample_inputs }
import ./helpers/words { many_calls, parse, parse_with_registers }

fn inputs_of(source: Str) -> Int { inputs_needed(parse(source)) }

test inputs_of {
  ""                   => 0
  "1 2 add"            => 0
  "add add"            => 3
  "dup mul"            => 1
  "drop 1 2 3"         => 1
  "swap swap"          => 2
  "1 rot"              => 2
  "print print over"   => 4
  "roll:0"             => 1
  "pick:1000000000000" => 1_000_000_000_001
}

test "code runs on the inputs that it's said to need, and not on fewer" (sketches: List<Sketch>) {
  code = code_of(sketches)
  count = inputs_needed(code)
  expect run(code, sample_inputs(count)) succeeds
  if count > 0 {
    expect run(code, sample_inputs(count - 1)) fails Underflow {}
  }
}

test "code whose counts add up to more than an Int holds still gets an answer" {
  unpacking = many_calls(0, Size.largest())
  packing = many_calls(Size.largest(), 0)
  expect inputs_needed(unpacking) == 0
  expect inputs_needed(unpacking + packing + parse("add")) == 2
  expect inputs_needed(packing) == Int.max_value()
}

fn machine_inputs_of(source: Str) -> Int { machine_inputs_needed(parse_with_registers(source)) }

test machine_inputs_of {
  ""                                       => 0
  "store:0"                                => 1
  "store:0 store:0"                        => 2
  "1 store:0 load:0 add"                   => 1
  "store:0 load:0 load:0 add"              => 1
  "store:1000000000000 load:1000000000000" => 1
  "load:0 add"                             => 1
  "store:0 pick:1000000000000"             => 1_000_000_000_002
}

test "code with registers runs on the inputs that it's said to need, and not on fewer" (
  sketches: List<MachineSketch>,
) {
  code = machine_code_of(sketches)
  count = machine_inputs_needed(code)
  expect run_with_registers(code, sample_inputs(count)) succeeds
  if count > 0 {
    expect run_with_registers(code, sample_inputs(count - 1)) fails Underflow {}
  }
}

test "code with registers gets an answer too, when its counts add up to more than an Int holds" {
  expect machine_inputs_needed(
    many_calls(Size.largest(), 0).map(call => MachineInstruction.plain(call))
  ) == Int.max_value()
}
