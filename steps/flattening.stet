// Lists the steps of trees in the order that they're evaluated, and refuses trees that make no
// sense.
import ../meaning {
  Name, Scope, State, Value, after_statements, begins_with_inputs, empty_scope, evaluate,
  evaluate_each, evaluate_one, fits, is_nested_within, name_of, names_after, names_stay,
  with_targets, work_of_each, work_of_one, work_of_statements, work_of_trees,
}
import ../stacktrees {
  Expression, InvalidTrees, Operation, Problem, Statement, Trees, deepest_nesting,
}
import ./flat { Flat, above_inputs, work_of_steps }
import ./listing { lists, steps_of_each, steps_of_one, steps_of_statement, steps_of_statements }

type Flattener<Op: Operation> {
  flat: Flat<Op>,
  slots: Map<Size, Size> = Map(),  // The slot of each temporary.
  scope: ProofOnly<Scope<Op>>,
  names: ProofOnly<List<Name>>,  // The name of each slot, including those to come.
}

pub fn flatten<Op: Operation>(trees: Trees<Op>) -> Flat<Op> fails InvalidTrees {
  claim succeeds == (evaluate(trees) is not none and is_nested_within(trees, deepest_nesting))
  claim if succeeds {
    result.is_sound()
      and result.input_count == trees.input_count
      and identical(evaluate(trees), some(result.frame().stack()))
  }

  claim if succeeds { identical(work_of_steps(result.steps), work_of_trees(trees)) }
  claim if succeeds { lists(result, trees) }

  // It keeps all of the inputs that begin the results in order.
  claim if succeeds {
    every count: Size {
      if begins_with_inputs(trees.results, count) { count <= result.kept_count }
    }
  }

  input_count = trees.input_count
  spec names = names_after(trees.statements, input_count)
  var flattener = Flattener {
    flat: Flat<Op>.new(input_count),
    scope: proof_only(empty_scope<Op>(input_count)),
    names: proof_only(names),
  }

  proof names_stay(trees.statements, input_count, 0)
  for at, statement in trees.statements {
    invariant flattener.is_sound() and flattener.flat.input_count == input_count
    invariant flattener.operands().values.size == 0 and flattener.flat.kept_count == 0
    invariant after_statements(trees.statements[..at], input_count) is some(done)
      and identical(done.scope, flattener.scope)
      and identical(done.effects, flattener.operands().effects)
    invariant every done in trees.statements[..at] { fits(done.value, deepest_nesting) }
    invariant identical(flattener.work(), work_of_statements(trees.statements[..at]))
    invariant identical(flattener.names, names)
      and flattener.has_names(flattener.flat.use_counts.size)
    invariant flattener.flat.use_counts.size
      == names_after(trees.statements[..at], input_count).size
    invariant identical(
      flattener.flat.steps,
      steps_of_statements(trees.statements[..at], input_count, names),
    )

    proof first_statements_run(trees.statements, input_count, at + 1)
    proof names_stay(trees.statements, input_count, at + 1)
    flattener.add_statement(statement) catch problem {
      fail InvalidTrees { statement: at, problem }
    }
  }

  kept_count = inputs_in_place(trees)
  flattener.flat.add_keep(kept_count)
  spec effects = flattener.operands().effects
  proof inputs_come_first(trees.results, kept_count, flattener.scope, effects)
  flattener.add_operands(trees.results[kept_count..], deepest_nesting) catch problem {
    fail InvalidTrees { statement: none, problem }
  }

  // Results can't begin with more inputs than there are, since the next one would be refused.
  proof first_expressions_run(
    trees.results,
    flattener.scope,
    effects,
    min(input_count + 1, trees.results.size),
  )

  take flattener.flat
}

// Returns how many of the results are in0, then in1, and so on.
fn inputs_in_place<Op: Operation>(trees: Trees<Op>) -> Size {
  claim result <= trees.input_count and begins_with_inputs(trees.results, result)
  claim result == trees.input_count or not begins_with_inputs(trees.results, result + 1)

  var count: Size = 0
  while count < trees.input_count
      and trees.results.get(count) is some(:input(number))
      and number == count {
    decreases trees.input_count - count

    count += 1
  }

  count
}

fn Flattener.add_statement(edit self, statement: Statement<Op>) fails Problem {
  proved require @is_sound() and @has_names(@flat.use_counts.size) and @operands().values.size == 0
  proved require every at, target in statement.targets {
    @names.get(@flat.use_counts.size + at) == name_of(target)
  }

  claim succeeds
    == (fits(statement.value, deepest_nesting)
      and evaluate_one(statement.value, old @scope, (old self).operands().effects) is some(state)
      and state.values.size == statement.targets.size
      and with_targets(old @scope, statement.targets, state.values) is not none)
  claim if succeeds {
    @is_sound()
      and @flat.input_count == old @flat.input_count
      and @flat.kept_count == old @flat.kept_count
      and evaluate_one(statement.value, old @scope, (old self).operands().effects) is some(state)
      and state.values.size == statement.targets.size
      and identical(with_targets(old @scope, statement.targets, state.values), some(@scope))
      and identical(@operands(), State { ..state, values: [] })
  }

  claim if succeeds {
    identical(@work(), (old self).work() + work_of_one(statement.value))
  }

  claim if succeeds {
    @flat.use_counts.size == old @flat.use_counts.size + statement.targets.size
      and @has_names(@flat.use_counts.size)
      and identical(@flat.steps, old @flat.steps + steps_of_statement(statement, @names))
  }

  @add_expression(statement.value, statement.targets.size, deepest_nesting)
  spec values = @operands().values
  first_slot = @flat.use_counts.size
  @flat.add_define(statement.targets.size)
  for at, target in statement.targets {
    invariant @is_sound()
    invariant identical(with_targets(old @scope, statement.targets[..at], values), some(@scope))
    invariant @has_names(first_slot + at)

    proof first_targets_are_new(old @scope, statement.targets, values, at + 1)
    number = target else continue
    if @slots.has(number) { fail :redefined_temporary(number) }
    @slots[number] = first_slot + at
    @scope = proof_only(@scope.with_temporary(number, values[at]))
  }
}

fn Flattener.add_operands(edit self, expressions: [Expression<Op>], room: Int) fails Problem {
  proved require @is_sound()
    and @has_names(@flat.use_counts.size)
    and (room >= 0 or expressions.size == 0)
  spec effects = (old self).operands().effects
  claim succeeds
    == (evaluate_each(expressions, old @scope, effects) is not none
      and every expression in expressions { fits(expression, room) })
  claim if succeeds {
    evaluate_each(expressions, old @scope, effects) is some(state)
      and state.values.size == expressions.size
      and @has_pushed(old self, state)
  }

  claim if succeeds {
    identical(@work(), (old self).work() + work_of_each(expressions))
  }

  claim if succeeds {
    identical(@flat.steps, old @flat.steps + steps_of_each(expressions, @names))
  }

  for at, expression in expressions {
    invariant evaluate_each(expressions[..at], old @scope, effects) is some(state)
      and state.values.size == at
      and @has_pushed(old self, state)

    // Each expression's steps follow those of the one before it.
    invariant identical(@flat.steps, old @flat.steps + steps_of_each(expressions[..at], @names))

    proof first_expressions_run(expressions, old @scope, effects, at + 1)
    @add_expression(expression, 1, room)
  }
}

// The expression has to give `wanted` values, and nest at most `room` levels deep.
fn Flattener.add_expression(edit self, expression: Expression<Op>, wanted: Size, room: Int)
    fails Problem {
  proved require @is_sound() and @has_names(@flat.use_counts.size) and room >= 0
  claim succeeds
    == (fits(expression, room)
      and evaluate_one(expression, old @scope, (old self).operands().effects) is some(state)
      and state.values.size == wanted)
  claim if succeeds {
    evaluate_one(expression, old @scope, (old self).operands().effects) is some(state)
      and state.values.size == wanted
      and @has_pushed(old self, state)
  }

  claim if succeeds {
    identical(@work(), (old self).work() + work_of_one(expression))
  }

  claim if succeeds {
    identical(@flat.steps, old @flat.steps + steps_of_one(expression, @names))
  }

  given = if expression is :call(op, _) { op.signature().gives } else { 1 }
  if given != wanted { fail :wrong_value_count(wanted, given) }
  match expression {
    :input(number) => {
      if number >= @flat.input_count { fail :no_such_input(number) }
      @flat.add_use(number)
    }
    :temporary(number) => @flat.add_use(@slots.get(number) else fail :undefined_temporary(number))
    :call(op, arguments) => {
      takes = op.signature().takes
      if arguments.size != takes { fail :wrong_argument_count(takes, arguments.size) }
      if room == 0 and takes > 0 { fail :too_deep }
      @add_operands(arguments, room - 1)
      @flat.add_apply(op)
    }
  }
}

// The claims are written in terms of these definitions.

spec fn Flattener.operands(self) -> State<Op> { @flat.frame().operands }

spec fn Flattener.work(self) -> [Op] { work_of_steps(@flat.steps) }

// The first slots hold the inputs, and each temporary's slot holds its value.
spec fn Flattener.is_sound(self) -> Bool {
  values = @flat.frame().slots
  @flat.is_sound()
    and @scope.input_count == @flat.input_count
    and @flat.frame().has_input_slots()
    and (every number, _ in @scope.temporaries { Size.of(number) is some(key) and @slots.has(key) })
    and every number, slot in @slots {
      slot < values.size and identical(@scope.temporaries.get(number), some(values[slot]))
    }
}

spec fn Flattener.slot_of(self, name: Name) -> Int? {
  match name {
    :input(number) => if 0 <= number < @flat.input_count { number } else { none }
    :temporary(number) => Int(try @slots.get(try Size.of(number)))
    :blank => none
  }
}

// The first `count` slots have been given their names, and each name leads to its slot.
spec fn Flattener.has_names(self, count: Int) -> Bool {
  @flat.input_count <= count <= @names.size
    and (every number in 0..@flat.input_count { @names[number] == Name.input(number) })
    and (every number, slot in @slots { slot < count and @names[slot] == Name.temporary(number) })
    and every slot in 0..count { @names[slot] is :blank or @slot_of(@names[slot]) == slot }
}

// The new steps push the state's values, make its side effects, and define no slot.
spec fn Flattener.has_pushed(self, before: Flattener<Op>, state: State<Op>) -> Bool {
  @is_sound()
    and @has_names(@flat.use_counts.size)
    and identical(@scope, before.scope)
    and @flat.kept_count == before.flat.kept_count
    and @flat.use_counts.size == before.flat.use_counts.size
    and identical(@operands(), State { ..state, values: before.operands().values + state.values })
}

// Leading inputs only put their own values below the rest, and do no work.
proof fn inputs_come_first<Op: Operation>(
  expressions: [Expression<Op>],
  count: Int,
  scope: Scope<Op>,
  effects: [meaning.Call<Op>],
) {
  require count <= scope.input_count, begins_with_inputs(expressions, count)
  decreases expressions.size
  claim if evaluate_each(expressions[count..], scope, effects) is some(rest) {
    identical(evaluate_each(expressions, scope, effects), some(above_inputs(count, rest)))
  } else {
    evaluate_each(expressions, scope, effects) is none
  }

  claim identical(work_of_each(expressions), work_of_each(expressions[count..]))

  last = expressions.size - 1
  if last >= 0 {
    inputs_come_first(expressions[..last], min(count, last), scope, effects)
  }
}

// If a whole list makes sense, so do its first few items. So it's right to stop at a bad one.

proof fn first_statements_run<Op: Operation>(
  statements: [Statement<Op>],
  input_count: Int,
  count: Int,
) {
  require 0 <= count <= statements.size
  decreases statements.size
  claim if after_statements(statements, input_count) is not none {
    after_statements(statements[..count], input_count) is not none
  }

  if count < statements.size {
    first_statements_run(statements[..statements.size - 1], input_count, count)
  }
}

proof fn first_targets_are_new<Op: Operation>(
  scope: Scope<Op>,
  targets: [Size?],
  values: [Value<Op>],
  count: Int,
) {
  require 0 <= count <= targets.size
  decreases targets.size
  claim if with_targets(scope, targets, values) is not none {
    with_targets(scope, targets[..count], values) is not none
  }

  if count < targets.size {
    first_targets_are_new(scope, targets[..targets.size - 1], values, count)
  }
}

proof fn first_expressions_run<Op: Operation>(
  expressions: [Expression<Op>],
  scope: Scope<Op>,
  effects: [meaning.Call<Op>],
  count: Int,
) {
  require 0 <= count <= expressions.size
  decreases expressions.size
  claim if evaluate_each(expressions, scope, effects) is not none {
    evaluate_each(expressions[..count], scope, effects) is not none
  }

  if count < expressions.size {
    first_expressions_run(expressions[..expressions.size - 1], scope, effects, count)
  }
}
