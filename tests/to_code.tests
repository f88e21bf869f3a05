import stacktrees {
  Expression, InvalidTrees, Nesting, Statement, Trees, inputs_needed, to_code, to_machine_code,
  to_trees,
}
import ./helpers/conversions { bare, refusal_of }
import ./helpers/drawn_code { Few, Sketch, code_of }
import ./helpers/drawn_trees { Move, Slip, slipped, written }
import ./helpers/interpreter { Malformed, evaluate, run, sample_inputs }
import ./helpers/words { Code, Word, call, parse, parse_with_registers, returning, word }

fn round_trip(source: Str) -> Code { to_code(to_trees(parse(source))) }

test "code that's already plain comes back as it was" {
  source = each(
    "",
    "add",
    "add add add",
    "1 2 add 3 mul",
    "swap sub",
    "dup mul",
    "dup 1 add",
    "dup print",
    "rot",
    "roll:5",
    "drop",
    "swap drop",
    "read drop",
    "read key swap sub",
    "divmod sub",
    "add dup mul",
    "clamp",
  )
  expect round_trip(source) == parse(source)
}

test "work that makes no difference doesn't come back" {
  expect round_trip("swap swap") == []
  expect round_trip("1 2 add drop") == []
  expect round_trip("1 2 swap sub") == parse("2 1 sub")
  expect round_trip("read dup drop") == parse("read")
  expect round_trip("1 nop sink 2") == parse("2")
  expect round_trip("read nop sink") == parse("read drop")
}

test "an operation without side effects may come back later than it was" {
  expect round_trip("read key add tick") == parse("read key tick add")
  expect round_trip("1 7 2 divmod add add") == parse("7 2 divmod 1 rot rot add add")
}

test "the code does exactly what the trees do" (sketches: List<Sketch>, max_nesting: Nesting) {
  trees = to_trees(code_of(sketches), max_nesting)
  inputs = sample_inputs(trees.input_count)
  expect run(to_code(trees), inputs) == evaluate(trees, inputs)
}

test "a round trip leaves the same stack, even with spare values below" (
  sketches: List<Sketch>,
  spare: u8,
) {
  code = code_of(sketches)
  inputs = sample_inputs(inputs_needed(code) + spare)
  expected = run(code, inputs)
  actual = run(to_code(to_trees(code)), inputs)
  expect actual.stack == expected.stack and actual.effects == expected.effects
}

// Hand-built trees, which `to_trees` would never return.

test "trees that were written by hand may use any numbers, aliases and unused names" {
  trees = Trees<Word> {
    input_count: 3,
    statements: [
      Statement { targets: [90], value: :input(2) },
      Statement { targets: [5, 4], value: call("divmod", [:temporary(90), call("read")]) },
      Statement { targets: [none], value: :temporary(4) },
      Statement { targets: [], value: call("poke", [:input(0), :temporary(4)]) },
    ],
    results: [:temporary(4), call("peek", [:temporary(90)]), :input(0)],
  }

  expect run(to_code(trees), sample_inputs(3)) == evaluate(trees, sample_inputs(3))
}

test "a statement runs even if nothing uses it, on a bare machine too" {
  unused = Statement { targets: [5], value: call("add", [call("1"), call("2")]) }
  trees = Trees<Word> { input_count: 0, statements: [unused], results: [call("3")] }
  expect to_code(trees) == parse("1 2 add drop 3")
  expect to_machine_code(trees, bare(0)) == parse_with_registers("1 2 add drop 3")
}

test "invalid trees give no code" {
  trees = Trees<Word> { input_count: 0, statements: [], results: [:input(0)] }
  expect to_code(trees) fails InvalidTrees { statement: none, problem: :no_such_input(0) }
}

test "good trees are accepted, and their code does exactly what they do" (
  input_count: Few,
  moves: List<Move>,
  spare_count: Few,
) {
  trees = written(input_count, moves)
  stack = sample_inputs(spare_count + input_count)
  expected = evaluate(trees, stack[spare_count..])
  actual = run(to_code(trees), stack)
  expect actual.stack == stack[..spare_count] + expected.stack
  expect actual.effects == expected.effects and actual.computed == expected.computed
}

test "edited trees are refused exactly when they make no sense, at the first fault" (
  input_count: Few,
  moves: List<Move>,
  slip: Slip,
) {
  trees = slipped(written(input_count, moves), slip)
  inputs = sample_inputs(trees.input_count)
  expected = evaluate(trees, inputs) catch Malformed {} {
    expect refusal_of(trees) is some(refusal) and refusal.statement == first_bad_statement(trees)
    return
  }

  expect run(to_code(trees), inputs) == expected
}

fn first_bad_statement(trees: Trees<Word>) -> Size? {
  var start = Trees<Word> { input_count: trees.input_count, statements: [], results: [] }
  for at, statement in trees.statements {
    start.statements.push(statement)
    _ = evaluate(start, sample_inputs(trees.input_count)) catch Malformed {} { return at }
  }

  none
}

test "a statement can be nested 1000 deep through any argument, and no deeper" {
  position = each(0..3)
  var value = call("read")
  for _ in 0..1000 {
    var arguments: List<Expression<Word>> = [call("1"), call("key")]
    arguments.insert(position, value)
    value = :call(word("clamp"), arguments)
  }

  var trees = Trees<Word> {
    input_count: 0,
    statements: [Statement { targets: [none], value }],
    results: [],
  }

  expect to_code(trees).size == 3002

  trees.statements.push(Statement { targets: [], value: call("print", [value]) })
  expect to_code(trees) fails InvalidTrees { statement: 1, problem: :too_deep }
}

// Inputs that begin the results in order are left where they lie.

test "code that only copies its deepest inputs comes back as it was" {
  code = parse(each("over", "pick:9 add", "over over add", "over swap sub"))
  expect to_code(to_trees(code)) == code
}

test "only the inputs that begin the results in order stay" {
  expect to_code(returning(1, [:input(0), call("1"), :input(0)])) == parse("1 over")
  expect to_code(returning(4, [:input(0), :input(1), :input(3), :input(2)])) == parse("swap")
  expect to_code(returning(4, [:input(1), :input(2), :input(3), :input(0)])) == parse("roll:3")
}

test "an input that's a result under another name may move" {
  trees = Trees<Word> {
    input_count: 1,
    statements: [Statement { targets: [0], value: :input(0) }],
    results: [:temporary(0), call("1"), :temporary(0)],
  }

  expect to_code(trees) == parse("dup 1 rot")
}

test "no instruction moves an input that's in place, whatever else uses it" (
  input_count: Few,
  moves: List<Move>,
  wanted_count: Few,
) {
  kept_count = min(wanted_count, input_count)
  var trees = written(input_count, moves)
  trees.results = List.filled_by(kept_count, at => Expression<Word>.input(at)) + trees.results
  code = to_code(trees)
  inputs = sample_inputs(input_count)
  expect run(code, inputs) == evaluate(trees, inputs)

  // Any instruction but a copy has to run without those inputs, on just the values above them.
  for at, instruction in code {
    if instruction is :dup | :over | :pick(_) { continue }
    expect run([instruction], run(code[..at], inputs).stack[kept_count..]) succeeds
  }
}
