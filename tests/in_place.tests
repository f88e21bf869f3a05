// Inputs that begin the results in order are left where they lie.
import stacktrees { Expression, Machine, Trees, to_code, to_machine_code, to_trees }
import ./helpers/conversions { bare, code_for }
import ./helpers/drawn_code { Few }
import ./helpers/drawn_trees { Move, written }
import ./helpers/interpreter { evaluate, run, sample_inputs }
import ./helpers/words { Word, call, parse, parse_with_registers }

fn returning(input_count: Size, results: [Expression<Word>]) -> Trees<Word> {
  Trees { input_count, statements: [], results: copy results }
}

test "code that only copies its deepest inputs comes back as it was" {
  code = parse(each("over", "pick:9 add", "over over add", "over swap sub"))
  expect to_code(to_trees(code)) == code
}

test "so a machine needs only the shuffle that makes the copy" {
  expect code_for("over", Machine { has_over: true }) == parse_with_registers("over")
  expect code_for("pick:9 add", Machine { deepest_pick: 9 }) == parse_with_registers("pick:9 add")
}

test "only the inputs that begin the results in order stay" {
  expect to_code(returning(1, [:input(0), call("1"), :input(0)])) == parse("1 over")
  expect to_code(returning(4, [:input(0), :input(1), :input(3), :input(2)])) == parse("swap")
  expect to_code(returning(4, [:input(1), :input(2), :input(3), :input(0)])) == parse("roll:3")
}

test "code with registers still stores them" {
  trees = returning(2, [:input(0), call("add", [:input(1), :input(0)])])
  expect to_machine_code(trees, bare(2))
    == parse_with_registers("store:0 store:1 load:1 load:0 load:1 add")
  expect to_machine_code(trees, Machine { has_over: true, register_count: 2 })
    == parse_with_registers("over add")
}

test "no instruction moves an input that's in place, whatever else uses it" (
  input_count: Few,
  moves: List<Move>,
  wanted_count: Few,
) {
  kept_count = min(wanted_count, input_count)
  var trees = written(input_count, moves)
  trees.results = List.filled_by(kept_count, at => Expression<Word>.input(at)) + trees.results
  code = to_code(trees)
  inputs = sample_inputs(input_count)
  expect run(code, inputs) == evaluate(trees, inputs)

  // Any instruction but a copy has to run without those inputs, on just the values above them.
  for at, instruction in code {
    if instruction is :dup | :over | :pick(_) { continue }
    expect run([instruction], run(code[..at], inputs).stack[kept_count..]) succeeds
  }
}
