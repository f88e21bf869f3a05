import stacktrees { InvalidTrees, Nesting, Statement, Trees, inputs_needed, to_code, to_trees }
import ./helpers/drawn_code { Sketch, code_of }
import ./helpers/interpreter { evaluate, run, sample_inputs }
import ./helpers/words { Code, Word, call, parse }

fn round_trip(source: Str) -> Code { to_code(to_trees(parse(source))) }

test "code that's already plain comes back as it was" {
  source = each(
    "",
    "add",
    "add add add",
    "1 2 add 3 mul",
    "swap sub",
    "dup mul",
    "dup 1 add",
    "dup print",
    "rot",
    "roll:5",
    "drop",
    "swap drop",
    "read drop",
    "read key swap sub",
    "divmod sub",
    "add dup mul",
    "clamp",
  )
  expect round_trip(source) == parse(source)
}

test "work that makes no difference doesn't come back" {
  expect round_trip("swap swap") == []
  expect round_trip("1 2 add drop") == []
  expect round_trip("1 2 swap sub") == parse("2 1 sub")
  expect round_trip("read dup drop") == parse("read")
}

test "trees that were written by hand may use any numbers, aliases and unused names" {
  trees = Trees<Word> {
    input_count: 3,
    statements: [
      Statement { targets: [90], value: :input(2) },
      Statement { targets: [5, 4], value: call("divmod", [:temporary(90), call("read")]) },
      Statement { targets: [none], value: :temporary(4) },
      Statement { targets: [], value: call("poke", [:input(0), :temporary(4)]) },
    ],
    results: [:temporary(4), call("peek", [:temporary(90)]), :input(0)],
  }

  expect run(to_code(trees), sample_inputs(3)) == evaluate(trees, sample_inputs(3))
}

test "invalid trees give no code" {
  trees = Trees<Word> { input_count: 0, statements: [], results: [:input(0)] }
  expect to_code(trees) fails InvalidTrees { statement: none, problem: :no_such_input(0) }
}

test "the code does exactly what the trees do" (sketches: List<Sketch>, max_nesting: Nesting) {
  trees = to_trees(code_of(sketches), max_nesting)
  inputs = sample_inputs(trees.input_count)
  expect run(to_code(trees), inputs) == evaluate(trees, inputs)
}

test "a round trip leaves the same stack, even with spare values below" (
  sketches: List<Sketch>,
  spare: u8,
) {
  code = code_of(sketches)
  inputs = sample_inputs(inputs_needed(code) + spare)
  expected = run(code, inputs)
  actual = run(to_code(to_trees(code)), inputs)
  expect actual.stack == expected.stack and actual.effects == expected.effects
}
