// Code and trees can be saved as JSON and as bytes, if their operations can.
import bytes { Bytes }
import json { Json }
import stacktrees { Statement, Trees, to_trees }
import ./words { Word, call, parse, parse_with_registers }

type Format = json | bytes

// Saves a value, and returns what reads back.
fn reread<T: Json + Bytes<bytes.Anywhere> + Owned>(value: T, format: Format) -> T? fails TooDeep {
  if format is :json { return json.try_decode<T>(json.encode_deep(value)) }
  var saved = List<u8>()
  bytes.encode_deep_to(value, edit saved)
  bytes.try_decode<T>(saved)
}

test "code reads back equal, with registers or without" {
  format = each(Format.all)
  code = parse("read dup over swap rot pick:3 roll:5 drop")
  expect reread(code, format) == code

  with_registers = parse_with_registers("read store:1000000000000 load:1000000000000 print")
  expect reread(with_registers, format) == with_registers
}

test "so do trees, and their statements and expressions" {
  format = each(Format.all)
  statement = Statement { targets: [0, none], value: call("divmod", [:input(0), :input(2)]) }
  sum = call("add", [:temporary(0), :temporary(0)])
  trees = Trees<Word> { input_count: 3, statements: [statement], results: [sum] }
  expect reread(trees, format) == trees
  expect reread(statement, format) == statement and reread(sum, format) == sum
}

test "a long sum can be saved if it's nested less deeply than usual" {
  format = each(Format.all)
  code = parse("1 add ".repeat(1000))
  shallow = to_trees(code, max_nesting: 100)
  expect reread(shallow, format) == shallow
  expect reread(to_trees(code), format) fails TooDeep {}
}
