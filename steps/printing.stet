// Writes instructions and trees as text.
import ../stacktrees { Expression, Instruction, Operation, Signature, Statement, Trees }

pub fn instruction_text<Op: Operation + Shown>(instruction: Instruction<Op>) -> Text {
  match instruction {
    :apply(op) => "{op}"
    :drop => "drop"
    :dup => "dup"
    :over => "over"
    :swap => "swap"
    :rot => "rot"
    :pick(depth) => "pick({depth})"
    :roll(depth) => "roll({depth})"
  }
}

// Each statement has a line, and the last one is for the results.
pub fn trees_text<Op: Operation + Shown>(trees: Trees<Op>) -> Text {
  var out = ""
  for statement in trees.statements { out.add("{statement_text(statement)}\n") }
  out.add(if trees.results.is_empty() { "return" } else { "return " })
  add_list(edit out, trees.results)
  out
}

pub fn statement_text<Op: Operation + Shown>(statement: Statement<Op>) -> Text {
  value = expression_text(statement.value)
  if statement.targets.is_empty() { return value }
  "{statement.targets.map(target_text).join(", ")} = {value}"
}

pub fn expression_text<Op: Operation + Shown>(expression: Expression<Op>) -> Text {
  var out = ""
  add_expression(edit out, expression)
  out
}

fn target_text(target: Size?) -> Text {
  if target is some(number) { "t{number}" } else { "_" }
}

fn add_expression<Op: Operation + Shown>(edit out: Text, expression: Expression<Op>) {
  match expression {
    :input(number) => out.add("in{number}")
    :temporary(number) => out.add("t{number}")
    :call(op, []) if is_constant(op) => out.add("{op}")
    :call(op, arguments) => {
      out.add("{op}(")
      add_list(edit out, arguments)
      out.add(")")
    }
  }
}

fn add_list<Op: Operation + Shown>(edit out: Text, expressions: [Expression<Op>]) {
  for at, expression in expressions {
    if at > 0 { out.add(", ") }
    add_expression(edit out, expression)
  }
}

fn is_constant(op: any Operation) -> Bool {
  op.signature() == Signature { takes: 0, gives: 1, has_side_effects: false }
}
