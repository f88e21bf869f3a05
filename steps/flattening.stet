// Checks trees, and lists their steps in the order that they're evaluated.
import ../stacktrees {
  Expression, InvalidTrees, Operation, Problem, Statement, Trees, deepest_nesting,
}

// The steps work on a stack of operands, which starts as the inputs, and on a list of slots.
pub type Step<Op: Operation> =
  | load(Size)  // Pushes a slot's value.
  | apply(Op)
  | store  // Moves all of the operands to new slots.

// `loads` says how often each slot is loaded.
pub data Flat<Op: Operation> { input_count: Size, steps: List<Step<Op>>, loads: List<Size> }

pub fn flatten<Op: Operation>(trees: Trees<Op>) -> Flat<Op> fails InvalidTrees {
  loads = List.filled(trees.input_count, Size(0))
  var flat = Flat<Op> { input_count: trees.input_count, steps: [:store], loads }
  var slots = Map<Size, Size>()  // The slot of each temporary.
  for at, statement in trees.statements {
    flat.add_statement(statement, edit slots) catch problem {
      fail InvalidTrees { statement: at, problem }
    }
  }

  flat.add_operands(trees.results, slots, deepest_nesting) catch problem {
    fail InvalidTrees { statement: none, problem }
  }

  flat
}

fn Flat.add_statement(edit self, statement: Statement<Op>, edit slots: Map<Size, Size>)
    fails Problem {
  @add_expression(statement.value, statement.targets.size, slots, deepest_nesting)
  @steps.push(:store)
  for target in statement.targets {
    if target is some(number) {
      if slots.has(number) { fail :redefined_temporary(number) }
      slots[number] = @loads.size
    }

    @loads.push(0)
  }
}

fn Flat.add_operands(edit self, expressions: [Expression<Op>], slots: Map<Size, Size>, room: Int)
    fails Problem {
  for expression in expressions { @add_expression(expression, 1, slots, room) }
}

// The expression has to give `wanted` values, and nest at most `room` levels deep.
fn Flat.add_expression(
  edit self,
  expression: Expression<Op>,
  wanted: Size,
  slots: Map<Size, Size>,
  room: Int,
) fails Problem {
  given = if expression is :call(op, _) { op.signature().gives } else { 1 }
  if given != wanted { fail :wrong_value_count(wanted, given) }
  match expression {
    :input(number) => {
      if number >= @input_count { fail :no_such_input(number) }
      @add_load(number)
    }
    :temporary(number) => @add_load(slots.get(number) else fail :undefined_temporary(number))
    :call(op, arguments) => {
      takes = op.signature().takes
      if arguments.size != takes { fail :wrong_argument_count(takes, arguments.size) }
      if room == 0 and takes > 0 { fail :too_deep }
      @add_operands(arguments, slots, room - 1)
      @steps.push(:apply(op))
    }
  }
}

fn Flat.add_load(edit self, slot: Size) {
  @steps.push(:load(slot))
  @loads[slot] += 1
}
