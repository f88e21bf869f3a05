// Code and trees can be saved as JSON and as bytes, if their operations can.
import bytes { Bytes }
import json { Json }
import stacktrees {
  Expression, Instruction, MachineInstruction, Operation, Signature, Statement, Trees, to_code,
  to_trees,
}
import ./helpers/words { MachineCode, Word, call, parse, parse_with_registers, word }

type Format = json | bytes

// Saves a value, and returns what reads back.
fn reread<T: Json + Bytes<bytes.Anywhere> + Owned>(value: T, format: Format) -> T? fails TooDeep {
  if format is :json { return json.try_decode<T>(json.encode_deep(value)) }
  var saved = List<u8>()
  bytes.encode_deep_to(value, edit saved)
  bytes.try_decode<T>(saved)
}

test "code reads back equal, with registers or without" {
  format = each(Format.all)
  code = parse("read dup over swap rot pick:3 roll:5 drop")
  expect reread(code, format) == code

  with_registers = parse_with_registers("read store:1000000000000 load:1000000000000 print")
  expect reread(with_registers, format) == with_registers
}

test "so do trees, and their statements and expressions" {
  format = each(Format.all)
  statement = Statement { targets: [0, none], value: call("divmod", [:input(0), :input(2)]) }
  sum = call("add", [:temporary(0), :temporary(0)])
  trees = Trees<Word> { input_count: 3, statements: [statement], results: [sum] }
  expect reread(trees, format) == trees
  expect reread(statement, format) == statement and reread(sum, format) == sum
}

// A literal, whose saved form is short.
data Number is Json { value: Int }

Number is Operation {
  fn signature(self) -> Signature { Signature { takes: 0, gives: 1 } }
}

test "the names that formulas are saved under stay as they are" {
  code = `[{"plain":{"apply":{"value":7}}},{"store":0},{"load":0},{"plain":"drop"},`
    + `{"plain":"dup"},{"plain":"over"},{"plain":"swap"},{"plain":"rot"},`
    + `{"plain":{"pick":3}},{"plain":{"roll":5}}]`
  expect json.encode(json.decode<List<MachineInstruction<Number>>>(code)) == code

  trees = `{"input_count":1,"statements":[{"targets":[0],"value":{"call":[{"value":7},[]]}}],`
    + `"results":[{"input":0},{"temporary":0}]}`
  expect json.encode_deep(json.decode<Trees<Number>>(trees)) == trees
}

test "so do the bytes that they're saved as" {
  code = parse_with_registers("store:2 load:2 dup")
  saved: List<u8> = [99, 193, 201, 123, 2, 193, 238, 191, 2, 193, 217, 236, 192, 22, 33]
  expect bytes.encode(code) == saved
  expect bytes.try_decode<MachineCode>(saved) == code
}

test "a long sum can be saved if it's nested less deeply than usual" {
  format = each(Format.all)
  code = parse("1 add ".repeat(1000))
  shallow = to_trees(code, max_nesting: 100)
  expect reread(shallow, format) == shallow
  expect reread(to_trees(code), format) fails TooDeep {}
}

test "any code and trees read back equal, valid or not" (
  code: List<Instruction<Word>>,
  with_registers: List<MachineInstruction<Word>>,
  trees: Trees<Word>,
  format: Format,
) {
  expect reread(code, format) == code and reread(with_registers, format) == with_registers
  expect reread(trees, format) == trees
}

// Returns trees with this many calls around the leaf, in a statement or else in the results.
fn nested<Op: Operation>(
  op: Op,
  depth: Int,
  leaf: Expression<Op>,
  is_statement: Bool,
) -> Trees<Op> {
  var value = copy leaf
  for _ in 0..depth { value = :call(op, [value]) }
  if is_statement {
    Trees { input_count: 1, statements: [Statement { targets: [none], value }], results: [] }
  } else {
    Trees { input_count: 1, statements: [], results: [value] }
  }
}

test "trees can be saved up to 255 calls deep, and deeper ones fail in a way that can be caught" {
  format = each(Format.all)
  leaf = each(call("1"), Expression<Word>.input(0))
  depth = each(100, 254, 255, 256, 257, 100_000)
  trees = nested(word("neg"), depth, leaf, each(true, false))
  if depth <= 255 {
    expect reread(trees, format) == trees
  } else {
    expect reread(trees, format) fails TooDeep {}
  }
}

// Its body's levels count too.
data Defined is Json, Bytes { body: Trees<Defined> }

Defined is Operation {
  fn signature(self) -> Signature { Signature { takes: 1, gives: 1 } }
}

test "with operations that hold trees, all that's saved reads back, right up to the limit" {
  format = each(Format.all)
  var op = Defined { body: Trees { input_count: 1, statements: [], results: [:input(0)] } }
  var saved_count = 0
  loop {
    trees = nested(op, 1, :input(0), saved_count % 2 == 0)
    expect (reread(trees, format) catch TooDeep {} { break }) == trees
    saved_count += 1
    op = Defined { body: trees }
  }

  expect saved_count > 10
}

type Unsaved { run: fn(Int) -> Int }

Unsaved is Operation {
  fn signature(self) -> Signature { Signature { takes: 1, gives: 1 } }
}

fn doubled(number: Int) -> Int { number * 2 }

test "operations that can't be saved still convert" {
  code: List<Instruction<Unsaved>> = [:apply(Unsaved { run: doubled })]
  expect to_code(to_trees(code)) is [:apply(op)] and op.run(3) == 6
}
