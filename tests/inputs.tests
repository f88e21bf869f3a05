import stacktrees { inputs_needed }
import ./machine { Underflow, run, sample_inputs }
import ./words { Sketch, code_of, parse }

fn inputs_of(source: Str) -> Int { inputs_needed(parse(source)) }

test inputs_of {
  ""                   => 0
  "1 2 add"            => 0
  "add add"            => 3
  "dup mul"            => 1
  "drop 1 2 3"         => 1
  "swap swap"          => 2
  "1 rot"              => 2
  "print print over"   => 4
  "roll:0"             => 1
  "pick:1000000000000" => 1_000_000_000_001
}

test "code runs on the inputs that it's said to need, and not on fewer" (sketches: List<Sketch>) {
  code = code_of(sketches)
  count = inputs_needed(code)
  expect run(code, sample_inputs(count)) succeeds
  if count > 0 {
    expect run(code, sample_inputs(count - 1)) fails Underflow {}
  }
}
