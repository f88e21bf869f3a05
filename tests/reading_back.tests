// Reads printed expressions back as a person would, so two that differ can't look the same.
import scan
import stacktrees { Expression, Signature }
import ./helpers/words { Word, call }

// An operation's name is a stem, some digits and perhaps a letter, so many are close to the names
// that the package makes up.
table Stem  | text: Str {
  bare      | ""
  temporary | "t"
  input     | "in"
  other     | "x"
  effect    | "read"
}

type Name { stem: Stem, number: u8?, has_letter: Bool }

type Draft = input(u8) | temporary(u8) | constant(Name) | call(Name, List<Draft>)

fn expression_of(draft: Draft) -> Expression<Word> {
  match draft {
    :input(number) => :input(number)
    :temporary(number) => :temporary(number)
    :constant(name) => named_call(spelled(name), [])
    :call(name, drafts) => named_call(spelled(name), drafts.map(inner => expression_of(inner)))
  }
}

fn spelled(name: Name) -> Text {
  var text = Text(name.stem.text)
  if name.number is some(number) { text.add_int(number) }
  if name.has_letter or text.is_empty() { text.add("a") }
  text
}

fn named_call(name: Str, take arguments: List<Expression<Word>>) -> Expression<Word> {
  shape = Signature { takes: arguments.size, gives: 1, has_side_effects: name.starts_with("read") }
  :call(Word { name, shape }, arguments)
}

fn read_expression(edit input: scan.Scanner) -> Expression<Word> {
  name = input.eat_until_one_of(ascii_set("(,)"))
  var arguments = List<Expression<Word>>()
  if input.eat("(") {
    while not input.eat(")") {
      if not arguments.is_empty() { expect input.eat(", ") }
      arguments.push(read_expression(edit input))
    }
  } else if name.strip_prefix("in")?.to_int() is some(number) {
    return :input(Size(number))
  } else if name.strip_prefix("t")?.to_int() is some(number) {
    return :temporary(Size(number))
  }

  named_call(name, arguments)
}

test "a printed expression reads back as itself, whatever its operations are called" (
  draft: Draft,
) {
  expression = expression_of(draft)
  text = "{expression}"
  var input = scan.new(text)
  expect read_expression(edit input) == expression and input.is_at_end()
}
