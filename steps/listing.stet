// Says which steps trees have. Flattening proves that it lists just these, and liveness.stet counts
// their registers. None of this is built.
//
// `names` has the name of each slot: the inputs first, and then each statement's targets.
import ../meaning { Name, begins_with_inputs, names_after }
import ../stacktrees { Expression, Operation, Statement, Trees }
import ./flat { Flat, Step }

// The steps are those of these trees, in which no two slots have the same name.
pub spec fn lists<Op: Operation>(flat: Flat<Op>, trees: Trees<Op>) -> Bool {
  names = names_after(trees.statements, trees.input_count)
  are_distinct(names)
    and flat.use_counts.size == names.size
    and flat.kept_count <= trees.input_count
    and begins_with_inputs(trees.results, flat.kept_count)
    and identical(
      flat.steps,
      steps_of_statements(trees.statements, trees.input_count, names)
        + [Step<Op>.keep(flat.kept_count)]
        + steps_of_each(trees.results[flat.kept_count..], names),
    )
}

pub spec fn are_distinct(names: [Name]) -> Bool {
  every slot, name in names {
    name is :blank or every other in 0..slot { names[other] != name }
  }
}

pub spec fn steps_of_statements<Op: Operation>(
  statements: [Statement<Op>],
  input_count: Size,
  names: [Name],
) -> [Step<Op>] {
  if statements.size == 0 { return [Step<Op>.define(input_count)] }
  last = statements.size - 1
  steps_of_statements(statements[..last], input_count, names)
    + steps_of_statement(statements[last], names)
}

pub spec fn steps_of_statement<Op: Operation>(
  statement: Statement<Op>,
  names: [Name],
) -> [Step<Op>] {
  steps_of_one(statement.value, names) + [Step<Op>.define(statement.targets.size)]
}

pub spec fn steps_of_one<Op: Operation>(expression: Expression<Op>, names: [Name]) -> [Step<Op>] {
  match expression {
    :input(number) => steps_of_name<Op>(:input(number), names)
    :temporary(number) => steps_of_name<Op>(:temporary(number), names)
    :call(op, arguments) => steps_of_each(arguments, names) + [Step<Op>.apply(op)]
  }
}

pub spec fn steps_of_each<Op: Operation>(
  expressions: [Expression<Op>],
  names: [Name],
) -> [Step<Op>] {
  if expressions.size == 0 { return [] }
  last = expressions.size - 1
  steps_of_each(expressions[..last], names) + steps_of_one(expressions[last], names)
}

// A name that has no slot has no step, but trees that use one are refused.
spec fn steps_of_name<Op: Operation>(name: Name, names: [Name]) -> [Step<Op>] {
  if names.find(name) is some(at) and Size.of(at) is some(slot) { [Step<Op>.use(slot)] } else { [] }
}
