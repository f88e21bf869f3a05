// Writes instructions and trees as text.
import ../stacktrees {
  Expression, Instruction, MachineInstruction, Operation, Signature, Statement, Trees,
}

pub fn instruction_text<Op: Operation + Shown>(instruction: Instruction<Op>) -> Text {
  match instruction {
    :apply(op) => "{op}"
    :drop => "drop"
    :dup => "dup"
    :over => "over"
    :swap => "swap"
    :rot => "rot"
    :pick(depth) => "pick({depth})"
    :roll(depth) => "roll({depth})"
  }
}

pub fn machine_instruction_text<Op: Operation + Shown>(
  instruction: MachineInstruction<Op>,
) -> Text {
  match instruction {
    :plain(plain) => instruction_text(plain)
    :store(register) => "store({register})"
    :load(register) => "load({register})"
  }
}

// Each statement has a line, and the last one is for the results.
pub fn trees_text<Op: Operation + Shown>(trees: Trees<Op>) -> Text {
  var out = ""
  for statement in trees.statements { out.add("{statement_text(statement)}\n") }
  out.add(if trees.results.is_empty() { "return" } else { "return " })
  add_list(edit out, trees.results)
  out
}

pub fn statement_text<Op: Operation + Shown>(statement: Statement<Op>) -> Text {
  value = expression_text(statement.value)
  if statement.targets.is_empty() { return value }
  "{statement.targets.map(target_text).join(", ")} = {value}"
}

pub fn expression_text<Op: Operation + Shown>(expression: Expression<Op>) -> Text {
  var out = ""
  if add_start(edit out, expression) is some(arguments) {
    add_list(edit out, arguments)
    out.add(")")
  }

  out
}

fn target_text(target: Size?) -> Text {
  if target is some(number) { "t{number}" } else { "_" }
}

// Hand-built trees can be of any depth, so this keeps a list of its own in place of recursion.
fn add_list<Op: Operation + Shown>(edit out: Text, expressions: [Expression<Op>]) {
  // `enclosing` has the expressions that follow each call whose parenthesis is open.
  var rest = expressions, enclosing = List<[Expression<Op>]>()
  loop {
    decreases steps_for(rest) + enclosing.sum(following => 1 + steps_for(following))

    if rest is [first, ..] {
      rest = rest[1..]
      if add_start(edit out, first) is some(arguments) {
        enclosing.push(rest)
        rest = arguments
        continue
      }
    } else {
      rest = enclosing.pop() else return
      out.add(")")
    }

    if not rest.is_empty() { out.add(", ") }
  }
}

// Writes an expression up to its opening parenthesis. If it has one, returns what goes inside.
fn add_start<Op: Operation + Shown>(
  edit out: Text,
  expression: Expression<Op>,
) -> [Expression<Op>]? {
  from expression

  match expression {
    :input(number) => out.add("in{number}")
    :temporary(number) => out.add("t{number}")
    :call(op, arguments) => {
      name = "{op}"
      out.add(name)
      if not (arguments.is_empty() and is_constant(op)) or looks_generated(name) {
        out.add("(")
        return arguments[..]
      }
    }
  }

  none
}

fn is_constant(op: any Operation) -> Bool {
  op.signature() == Signature { takes: 0, gives: 1, has_side_effects: false }
}

// A constant with such a name keeps its parentheses, or it would pass for a temporary or an input.
fn looks_generated(name: Str) -> Bool {
  number = name.strip_prefix("t") else name.strip_prefix("in") else return false
  not number.is_empty() and number.bytes.all(byte => byte.is_digit())
}

// `add_list` takes at most this many steps: one to start each expression, and one to close it.
spec fn steps_for<Op: Operation>(expressions: [Expression<Op>]) -> Int {
  claim result >= 0

  if expressions.size == 0 { return 0 }
  inside = if expressions[0] is :call(_, arguments) { steps_for(arguments) } else { 0 }
  2 + inside + steps_for(expressions[1..])
}
