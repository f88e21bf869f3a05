import scan
import stacktrees { Expression, Signature, Statement, Trees, to_trees }
import ./helpers/words { Word, call, parse, parse_with_registers, word }

test "a constant has no parentheses, and any other call does" {
  expect "{call("add", [call("3"), call("neg", [call("read")])])}" == "add(3, neg(read()))"
}

test "trees have a line for each statement, and one for the results" {
  trees = Trees<Word> {
    input_count: 2,
    statements: [
      Statement { targets: [none, 0], value: call("divmod", [:input(0), :input(1)]) },
      Statement { targets: [], value: call("print", [:temporary(0)]) },
    ],
    results: [:temporary(0), call("1")],
  }

  expect "{trees}" == "_, t0 = divmod(in0, in1)\nprint(t0)\nreturn t0, 1"
}

expect "{Trees<Word> { input_count: 0, statements: [], results: [] }}" == "return"

test "an instruction is shown by its name" {
  expect parse("3 drop dup over swap rot pick:2 roll:3")
      .map(instruction => "{instruction}")
      .join(" ")
    == "3 drop dup over swap rot pick(2) roll(3)"
}

test "a store or a load is shown with its register" {
  expect "{parse_with_registers("read store:5 load:5 dup pick:2")}"
    == "[read, store(5), load(5), dup, pick(2)]"
}

test "an expression that's far too deep for to_code can still be printed" {
  depth = 1_000_000
  var chain = Expression<Word>.input(0)
  for _ in 0..depth { chain = :call(word("neg"), [chain]) }
  is_right = "{chain}" == "{"neg(".repeat(depth)}in0{")".repeat(depth)}"
  expect is_right
}

test "a constant that's called t0 or in0 isn't printed like a temporary or an input" {
  variable = Word { name: each("t0", "in0"), shape: Signature { takes: 0, gives: 1 } }
  trees = to_trees(parse("read dup") + [:apply(variable)] + parse("sub rot"))
  expect "{trees}" == "t0 = read()\nreturn t0, sub(t0, {variable}()), in0"
}

test "a constant whose name only starts like theirs has no parentheses" {
  name = each("t", "in", "t1a", "inf", "true", "T0")
  expect "{Expression.call(Word { name, shape: Signature { takes: 0, gives: 1 } }, [])}" == name
}

// The rest reads printed expressions as a person would, so two that differ can't look the same.

// An operation's name is a stem, some digits and perhaps a letter, so many are close to the names
// that the package makes up.
table Stem  | text: Str {
  bare      | ""
  temporary | "t"
  input     | "in"
  other     | "x"
  effect    | "read"
}

type Name { stem: Stem, number: u8?, has_letter: Bool }

type Draft = input(u8) | temporary(u8) | constant(Name) | call(Name, List<Draft>)

fn expression_of(draft: Draft) -> Expression<Word> {
  match draft {
    :input(number) => :input(number)
    :temporary(number) => :temporary(number)
    :constant(name) => named_call(spelled(name), [])
    :call(name, drafts) => named_call(spelled(name), drafts.map(inner => expression_of(inner)))
  }
}

fn spelled(name: Name) -> Text {
  var text = Text(name.stem.text)
  if name.number is some(number) { text.add_int(number) }
  if name.has_letter or text.is_empty() { text.add("a") }
  text
}

fn named_call(name: Str, take arguments: List<Expression<Word>>) -> Expression<Word> {
  shape = Signature { takes: arguments.size, gives: 1, has_side_effects: name.starts_with("read") }
  :call(Word { name, shape }, arguments)
}

fn read_expression(edit input: scan.Scanner) -> Expression<Word> {
  name = input.eat_until_one_of(ascii_set("(,)"))
  var arguments = List<Expression<Word>>()
  if input.eat("(") {
    while not input.eat(")") {
      if not arguments.is_empty() { expect input.eat(", ") }
      arguments.push(read_expression(edit input))
    }
  } else if name.strip_prefix("in")?.to_int() is some(number) {
    return :input(Size(number))
  } else if name.strip_prefix("t")?.to_int() is some(number) {
    return :temporary(Size(number))
  }

  named_call(name, arguments)
}

test "a printed expression reads back as itself, whatever its operations are called" (
  draft: Draft,
) {
  expression = expression_of(draft)
  text = "{expression}"
  var input = scan.new(text)
  expect read_expression(edit input) == expression and input.is_at_end()
}
