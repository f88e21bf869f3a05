import ../tests/helpers/words { Word, call, word }

fn trees(statements: [Statement<Word>], results: [Expression<Word>]) -> Trees<Word> {
  Trees { input_count: 1, statements: copy statements, results: copy results }
}

fn define(targets: [Size?], value: Expression<Word>) -> Statement<Word> {
  Statement { targets: copy targets, value }
}

fn refusal(statements: [Statement<Word>], results: [Expression<Word>]) -> Text {
  _ = flatten(trees(statements, results)) catch e { return "{e}" }
  "accepted"
}

test "each input and each value of a statement has a slot" {
  flat = flatten(
    trees([define([none, 7], call("mouse"))], [call("sub", [:temporary(7), :input(0)]), :input(0)])
  )
  expect flat.steps == [
    :define(1),
    :apply(word("mouse")),
    :define(2),
    :keep(0),
    :use(2),
    :use(0),
    :apply(word("sub")),
    :use(0),
  ]
  expect flat.use_counts == [2, 0, 1]
}

test "the inputs that begin the results are kept by one step, which counts as a use of each" {
  flat = flatten(trees([], [:input(0), call("neg", [:input(0)])]))
  expect flat.steps == [:define(1), :keep(1), :use(0), :apply(word("neg"))]
  expect flat.kept_count == 1 and flat.use_counts == [2]
}

test "a name has to be defined once, before it's used" {
  expect refusal([], [:input(1)]) == "in the results, there is no input in1"
  expect refusal([], [:temporary(0)]) == "in the results, t0 is used before it's defined"
  expect refusal([define([0], :temporary(0))], [])
    == "in statement 0, t0 is used before it's defined"
  expect refusal([define([0], :input(0)), define([0], call("1"))], [])
    == "in statement 1, t0 is defined twice"
  expect refusal([define([3, 3], call("mouse"))], []) == "in statement 0, t3 is defined twice"
}

test "a call has to match its signature" {
  expect refusal([], [call("add", [:input(0)])])
    == "in the results, an operation takes 2 arguments, but has 1"
  expect refusal([], [call("neg", [call("mouse")])])
    == "in the results, an expression should give 1 value, but gives 2"
  expect refusal([], [call("tick")])
    == "in the results, an expression should give 1 value, but gives 0"
  expect refusal([define([], call("read"))], [])
    == "in statement 0, an expression should give 0 values, but gives 1"
  expect refusal([define([0, 1], :input(0))], [])
    == "in statement 0, an expression should give 2 values, but gives 1"
}

test "calls can be nested 1000 deep, and no deeper" {
  var expression = call("1")
  for _ in 0..1000 { expression = :call(word("neg"), [expression]) }
  expect refusal([], [expression]) == "accepted"
  expect refusal([], [call("neg", [expression])])
    == "in the results, calls are nested more than 1000 deep"
}
