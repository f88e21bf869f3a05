// Gives `to_code` trees that `to_trees` would never return: they have aliases, unused names and
// statements, repeated calls, and temporaries in any order.
import stacktrees { Expression, InvalidTrees, Statement, Trees, to_code }
import ./helpers/conversions { refusal_of }
import ./helpers/drawn_code { Few }
import ./helpers/drawn_trees { Move, Slip, slipped, written }
import ./helpers/interpreter { Malformed, evaluate, run, sample_inputs }
import ./helpers/words { Word, call, word }

test "good trees are accepted, and their code does exactly what they do" (
  input_count: Few,
  moves: List<Move>,
  spare_count: Few,
) {
  trees = written(input_count, moves)
  stack = sample_inputs(spare_count + input_count)
  expected = evaluate(trees, stack[spare_count..])
  actual = run(to_code(trees), stack)
  expect actual.stack == stack[..spare_count] + expected.stack
  expect actual.effects == expected.effects and actual.computed == expected.computed
}

test "edited trees are refused exactly when they make no sense, at the first fault" (
  input_count: Few,
  moves: List<Move>,
  slip: Slip,
) {
  trees = slipped(written(input_count, moves), slip)
  inputs = sample_inputs(trees.input_count)
  expected = evaluate(trees, inputs) catch Malformed {} {
    expect refusal_of(trees) is some(refusal) and refusal.statement == first_bad_statement(trees)
    return
  }

  expect run(to_code(trees), inputs) == expected
}

fn first_bad_statement(trees: Trees<Word>) -> Size? {
  var start = Trees<Word> { input_count: trees.input_count, statements: [], results: [] }
  for at, statement in trees.statements {
    start.statements.push(statement)
    _ = evaluate(start, sample_inputs(trees.input_count)) catch Malformed {} { return at }
  }

  none
}

test "a statement can be nested 1000 deep through any argument, and no deeper" {
  position = each(0..3)
  var value = call("read")
  for _ in 0..1000 {
    var arguments: List<Expression<Word>> = [call("1"), call("key")]
    arguments.insert(position, value)
    value = :call(word("clamp"), arguments)
  }

  var trees = Trees<Word> {
    input_count: 0,
    statements: [Statement { targets: [none], value }],
    results: [],
  }

  expect to_code(trees).size == 3002

  trees.statements.push(Statement { targets: [], value: call("print", [value]) })
  expect to_code(trees) fails InvalidTrees { statement: 1, problem: :too_deep }
}
