// Builds the trees that a plan describes. It doesn't trust the plan, and panics at one that would
// change what the code does.
import ../meaning {
  Scope, State, after_statements, called, evaluate, evaluate_each, evaluate_one, with_targets,
}
import ../stacktrees { Expression, Operation, Statement, Trees }
import ./dataflow { Call, Dataflow, Source, effects_before, is_made_before, value_of, values_of }
import ./planning { Place, Plan }

type Builder<Op: Operation> {
  targets: List<List<Size?>> = [],  // The temporaries of each call that has been passed.
  temporary_count: Size = 0,
  effects_end: Size = 0,  // The side effects that are in the trees are those before this call.
  scope: ProofOnly<Scope<Op>>,
}

pub fn trees_of<Op: Operation>(flow: Dataflow<Op>, plan: Plan) -> Trees<Op> {
  proved require flow.is_sound()
  claim result.input_count == flow.input_count
  claim identical(evaluate(result), some(flow.state()))

  var builder = Builder<Op> { scope: proof_only(meaning.empty_scope<Op>(flow.input_count)) }
  var statements = List<Statement<Op>>()
  for at in 0..flow.calls.size {
    invariant builder.is_sound(flow) and builder.targets.size == at
    invariant after_statements(statements, flow.input_count) is some(done)
      and identical(done.scope, builder.scope)
      and identical(done.effects, effects_before(flow.calls, builder.effects_end))

    if plan.places[at] is :statement {
      value = builder.call(flow, plan.places, at)
      targets = builder.name_outputs(flow, plan.uses.counts[at])
      statements.push(Statement { targets, value })
    } else {
      builder.targets.push([])
    }
  }

  results = builder.expressions(flow, plan.places, flow.stack, flow.calls.size)
  check_no_effects(flow, builder.effects_end, flow.calls.size)
  Trees { input_count: flow.input_count, statements, results }
}

// Passes the next call, and gives a new temporary to each of its outputs that's used.
fn Builder.name_outputs(edit self, flow: Dataflow<Op>, uses: [Size]) -> List<Size?> {
  proved require @is_sound(flow) and @targets.size < flow.calls.size
  require uses.size == flow.calls[@targets.size].op.signature().gives
  spec outputs = outputs_of(flow.calls[old @targets.size])
  claim @is_sound(flow) and @targets.size == old @targets.size + 1
  claim @effects_end == old @effects_end and result.size == uses.size
  claim identical(with_targets(old @scope, result, outputs), some(@scope))

  var targets = List<Size?>()
  for index, count in uses {
    invariant @is_sound(flow) and targets.size == index

    if count == 0 {
      targets.push(none)
    } else {
      targets.push(@temporary_count)
      @scope = proof_only(@scope.with_temporary(@temporary_count, outputs[index]))
      @temporary_count += 1
    }
  }

  @targets.push(targets)
  targets
}

// allow(may-not-terminate): The claim proves that it ends, and a plan limits how deep it goes.
fn Builder.call(edit self, flow: Dataflow<Op>, places: [Place], at: Size) -> Expression<Op> {
  proved require flow.is_sound() and @is_sound(flow) and at < flow.calls.size
  decreases (at, 1)
  claim terminates
  claim @effects_end <= flow.calls.size
  claim identical(self, Builder { ..old self, effects_end: @effects_end })
  claim identical(
    evaluate_one(result, @scope, effects_before(flow.calls, old @effects_end)),
    some(State {
      values: outputs_of(flow.calls[at]),
      effects: effects_before(flow.calls, @effects_end),
    }),
  )

  call = flow.calls[at]
  arguments = @expressions(flow, places, call.arguments, at)
  if call.op.signature().has_side_effects {
    check_no_effects(flow, @effects_end, at)
    @effects_end = at + 1
  }

  :call(call.op, arguments)
}

// The sources are made before the call at `user`.
fn Builder.expressions(
  edit self,
  flow: Dataflow<Op>,
  places: [Place],
  sources: [Source],
  user: Size,
) -> List<Expression<Op>> {
  proved require flow.is_sound() and @is_sound(flow)
  proved require every source in sources {
    is_made_before(flow.calls, source, user, flow.input_count)
  }

  decreases (user, 0)
  spec effects = effects_before(flow.calls, old @effects_end)
  claim @effects_end <= flow.calls.size and result.size == sources.size
  claim identical(self, Builder { ..old self, effects_end: @effects_end })
  claim identical(
    evaluate_each(result, @scope, effects),
    some(State {
      values: values_of(flow.calls, sources),
      effects: effects_before(flow.calls, @effects_end),
    }),
  )

  var expressions = List<Expression<Op>>()
  for done, source in sources {
    invariant identical(
      evaluate_each(expressions, @scope, effects),
      some(State {
        values: values_of(flow.calls, sources[..done]),
        effects: effects_before(flow.calls, @effects_end),
      }),
    )

    expressions.push(match source {
      :input(number) => :input(number)
      :output(at, _) if places[at] is :nested => {
        if flow.calls[at].op.signature().gives != 1 {
          panic("a call with several results is nested")
        }

        @call(flow, places, at)
      }
      :output(at, index) => :temporary(@targets[at][index] else panic("a used output has no name"))
    })
  }

  expressions
}

// Panics unless the trees can go from the call at `start` to the one at `end` without repeating or
// skipping a side effect.
fn check_no_effects<Op: Operation>(flow: Dataflow<Op>, start: Size, end: Size) {
  proved require flow.is_sound() and end <= flow.calls.size
  claim identical(effects_before(flow.calls, start), effects_before(flow.calls, end))

  if start > end { panic("a side effect is late or repeated") }
  for at in start..end {
    if flow.calls[at].op.signature().has_side_effects { panic("a side effect is skipped") }
  }
}

// Each temporary holds the output that it was named for, and the next numbers are free.
spec fn Builder.is_sound(self, flow: Dataflow<Op>) -> Bool {
  @scope.input_count == flow.input_count
    and @effects_end <= flow.calls.size
    and (every number, _ in @scope.temporaries { number < @temporary_count })
    and every at, targets in @targets {
      every index, target in targets {
        if target is some(number) {
          identical(@scope.temporaries.get(number), some(value_of(flow.calls, :output(at, index))))
        }
      }
    }
}

spec fn outputs_of<Op: Operation>(call: Call<Op>) -> [meaning.Value<Op>] {
  called(call.op, call.before).values
}
