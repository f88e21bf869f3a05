import ../tests/helpers/words { parse }

test "shuffles only change where arguments come from" {
  flow = dataflow_of(parse("swap divmod over 1 rot drop sub"))
  expect flow.input_count == 2
  expect flow.calls.map(call => call.op.name) == ["divmod", "1", "sub"]
  expect flow.calls[0].arguments == [:input(1), :input(0)]
  expect flow.calls[2].arguments == [:output(0, 0), :output(1, 0)]
  expect flow.stack == [:output(0, 0), :output(2, 0)]
}

test "pick and roll reach deep inputs" {
  expect dataflow_of(parse("roll:3 pick:2 dup")).stack
    == [:input(1), :input(2), :input(3), :input(0), :input(2), :input(2)]
}
