// Converts programs of a million instructions to trees and back. Each has a shape that could make a
// conversion overflow the stack, or take quadratic time.
import stacktrees { Instruction, Operation, Signature }

type Op = one | add | read

Op is Operation {
  fn signature(self) -> Signature {
    match self {
      :one => Signature { takes: 0, gives: 1 }
      :add => Signature { takes: 2, gives: 1 }
      :read => Signature { takes: 0, gives: 1, has_side_effects: true }
    }
  }
}

type Code = List<Instruction<Op>>

const million = 1_000_000

// Each shape takes about a second at most, and would take minutes in quadratic time.
const time_limit = 30s

fn repeated(part: Code, size: Int) -> Code { List.filled_by(size, at => part[at % part.size]) }

fn calls_of(code: Code) -> Int { code.count(instruction => instruction is :apply(_)) }

fn convert(title: Str, code: Code, expected_statements: Int) {
  start = Clock.monotonic()
  trees = stacktrees.to_trees(code)
  again = stacktrees.to_code(trees)
  text = "{trees}"
  elapsed = Clock.monotonic() - start
  Console.print("{title}: {again.size} instructions and {text.size} bytes of text in {elapsed}")
  if trees.statements.size != expected_statements { panic("it has the wrong number of statements") }
  if calls_of(again) != calls_of(code) { panic("it has the wrong number of calls") }
  if elapsed > time_limit { panic("it took too long") }
}

fn main() {
  half = million / 2
  convert("nested to the left", repeated([:apply(:one), :apply(:add)], million), 499)
  convert("nested to the right", repeated([:apply(:add)], million), 999)
  convert("doubled again and again", repeated([:dup, :apply(:add)], million), half - 1)
  convert("many names at once", repeated([:apply(:read), :dup], million), half)
  convert("many inputs", [:pick(million)], 0)

  // The code that `to_code` writes for many names fetches each from the bottom of the stack.
  many_names = stacktrees.to_trees(repeated([:apply(:read), :dup], million))
  convert("code from to_code", stacktrees.to_code(many_names), half)

  // Every read but the last is named, and a sum that's 250,000 deep is split 249 times.
  reversed = repeated([:apply(:read)], half) + repeated([:swap, :apply(:add)], half)
  convert("effects in reverse", reversed, half - 1 + 249)
}
