// Builds the trees that a plan describes, by following its walk.
import ../meaning {
  Call, Scope, State, after_statements, called, evaluate, evaluate_each, evaluate_one, fits,
  is_nested_within, with_targets, work_of_each, work_of_one, work_of_statements, work_of_trees,
}
import ../stacktrees { Expression, Operation, Statement, Trees }
import ./dataflow { Dataflow, Source, is_made_before, value_of, values_of }
import ./planning { Plan }
import ./sizes { to_size }
import ./walking { Walk, walk_call, walk_from, walk_sources }

type Builder<Op: Operation> {
  targets: List<List<Size?>> = [],  // The temporaries of each call that has been passed.
  temporary_count: Size = 0,
  scope: ProofOnly<Scope<Op>>,
}

pub fn trees_of<Op: Operation>(flow: Dataflow<Op>, plan: Plan, room: ProofOnly<Size>) -> Trees<Op> {
  proved require flow.is_sound() and plan.is_for(flow)
  proved require walk_from(flow, plan, 0, room, []) is not none
  spec whole = or_nothing(walk_from(flow, plan, 0, room, []))
  claim result.input_count == flow.input_count
  claim identical(evaluate(result), some(State { ..flow.state(), effects: whole.effects }))
  claim is_nested_within(result, room) and identical(work_of_trees(result), whole.work)

  var builder = Builder<Op> { scope: proof_only(meaning.empty_scope<Op>(flow.input_count)) }
  var statements = List<Statement<Op>>()
  spec var done = Walk<Op> { effects: [], work: [] }
  for at in 0..flow.calls.size {
    invariant builder.is_sound(flow, plan) and builder.targets.size == at
    invariant walk_from(flow, plan, at, room, done.effects) is some(rest)
      and identical(done.then(rest), whole)
    invariant after_statements(statements, flow.input_count) is some(progress)
      and identical(progress.scope, builder.scope)
      and identical(progress.effects, done.effects)
    invariant identical(work_of_statements(statements), done.work)

    if plan.places[at] is :statement {
      value = builder.call(flow, plan, at, room, proof_only(done.effects))
      targets = builder.name_outputs(flow, plan)
      statements.push(Statement { targets, value })
      spec done = done.then(or_nothing(walk_call(flow, plan, at, room, done.effects)))
    } else {
      builder.targets.push([])
    }
  }

  user = flow.calls.size
  results = builder.expressions(flow, plan, flow.stack, user, room, proof_only(done.effects))
  Trees { input_count: flow.input_count, statements, results }
}

// Passes the next call, and gives a new temporary to each of its outputs that's used.
fn Builder.name_outputs(edit self, flow: Dataflow<Op>, plan: Plan) -> List<Size?> {
  proved require @is_sound(flow, plan) and @targets.size < flow.calls.size
  spec outputs = outputs_of(flow.calls[old @targets.size])
  claim @is_sound(flow, plan) and @targets.size == old @targets.size + 1
  claim result.size == outputs.size
  claim identical(with_targets(old @scope, result, outputs), some(@scope))

  uses = plan.uses.counts[@targets.size]
  var targets = List<Size?>()
  for index, count in uses {
    invariant @is_sound(flow, plan) and targets.size == index
    invariant every done in 0..index { uses[done] == 0 or targets[done] is not none }

    if count == 0 {
      targets.push(none)
    } else {
      targets.push(@temporary_count)
      @scope = proof_only(@scope.with_temporary(@temporary_count, outputs[index]))
      @temporary_count = to_size(@temporary_count + 1)
    }
  }

  @targets.push(targets)
  targets
}

// allow(may-not-terminate): The claim proves that it ends, and a plan limits how deep it goes.
fn Builder.call(
  self,
  flow: Dataflow<Op>,
  plan: Plan,
  at: Size,
  room: ProofOnly<Size>,
  effects: ProofOnly<List<Call<Op>>>,
) -> Expression<Op> {
  proved require flow.is_sound() and @is_sound(flow, plan) and at <= @targets.size
  proved require walk_call(flow, plan, at, room, effects) is not none
  decreases (at, 1)
  spec walk = or_nothing(walk_call(flow, plan, at, room, effects))
  claim terminates
  claim fits(result, room) and identical(work_of_one(result), walk.work)
  claim identical(
    evaluate_one(result, @scope, effects),
    some(State { values: outputs_of(flow.calls[at]), effects: walk.effects }),
  )

  call = flow.calls[at]
  room_left: ProofOnly<Size> = proof_only(max(room - 1, 0))
  :call(call.op, @expressions(flow, plan, call.arguments, at, room_left, effects))
}

// The sources are made before the call at `user`.
fn Builder.expressions(
  self,
  flow: Dataflow<Op>,
  plan: Plan,
  sources: [Source],
  user: Size,
  room: ProofOnly<Size>,
  effects: ProofOnly<List<Call<Op>>>,
) -> List<Expression<Op>> {
  proved require flow.is_sound() and @is_sound(flow, plan) and user <= @targets.size
  proved require walk_sources(flow, plan, sources, room, effects) is not none
  proved require every source in sources {
    is_made_before(flow.calls, source, user, flow.input_count)
  }

  decreases (user, 0)
  spec whole = or_nothing(walk_sources(flow, plan, sources, room, effects))
  claim result.size == sources.size and every expression in result { fits(expression, room) }
  claim identical(work_of_each(result), whole.work)
  claim identical(
    evaluate_each(result, @scope, effects),
    some(State { values: values_of(flow.calls, sources), effects: whole.effects }),
  )

  var expressions = List<Expression<Op>>()
  spec var done = Walk<Op> { effects, work: [] }
  for position, source in sources {
    invariant walk_sources(flow, plan, sources[position..], room, done.effects) is some(rest)
      and identical(done.then(rest), whole)
    invariant identical(
      evaluate_each(expressions, @scope, effects),
      some(State { values: values_of(flow.calls, sources[..position]), effects: done.effects }),
    )
    invariant every expression in expressions { fits(expression, room) }
    invariant identical(work_of_each(expressions), done.work)

    expressions.push(match source {
      :input(number) => :input(number)
      :output(at, _) if plan.places[at] is :nested =>
        @call(flow, plan, at, room, proof_only(done.effects))
      :output(at, index) => :temporary(@targets[at][index] else panic("a used output has no name"))
    })

    spec done = done.then(or_nothing(walking.walk_source(flow, plan, source, room, done.effects)))
  }

  expressions
}

// Each used output of a statement has a temporary that holds it, and the next numbers are free.
spec fn Builder.is_sound(self, flow: Dataflow<Op>, plan: Plan) -> Bool {
  plan.is_for(flow)
    and @scope.input_count == flow.input_count
    and @targets.size <= flow.calls.size
    and (every number, _ in @scope.temporaries { number < @temporary_count })
    and (every at, targets in @targets {
      if plan.places[at] is :statement {
        every index, count in plan.uses.counts[at] {
          count == 0 or targets.get(index) is some(some(_))
        }
      }
    })
    and every at, targets in @targets {
      every index, target in targets {
        if target is some(number) {
          identical(@scope.temporaries.get(number), some(value_of(flow.calls, :output(at, index))))
        }
      }
    }
}

spec fn outputs_of<Op: Operation>(call: dataflow.Call<Op>) -> [meaning.Value<Op>] {
  called(call.op, call.before).values
}

spec fn or_nothing<Op: Operation>(walk: Walk<Op>?) -> Walk<Op> {
  walk else Walk<Op> { effects: [], work: [] }
}
