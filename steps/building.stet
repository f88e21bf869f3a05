// Builds the trees that a plan describes. It doesn't trust the plan, and panics at one that would
// change what the code does.
import ../stacktrees { Expression, Operation, Statement, Trees }
import ./dataflow { Call, Dataflow, Source }
import ./planning { Place, Plan }

type Builder {
  targets: List<List<Size?>> = [],  // The temporaries of each call that has been passed.
  temporary_count: Size = 0,
  effects_end: Size = 0,  // The side effects that are in the trees are those before this call.
}

pub fn trees_of<Op: Operation>(flow: Dataflow<Op>, plan: Plan) -> Trees<Op> {
  var builder = Builder {}, statements = List<Statement<Op>>()
  for at in 0..flow.calls.size {
    if plan.places[at] is :statement {
      value = builder.call(flow.calls, plan.places, at)
      targets = builder.name_outputs(plan.uses[at])
      statements.push(Statement { targets, value })
      builder.targets.push(targets)
    } else {
      builder.targets.push([])
    }
  }

  results = builder.expressions(flow.calls, plan.places, flow.stack)
  if has_side_effects(flow.calls[builder.effects_end..]) { panic("a side effect was left out") }
  Trees { input_count: flow.input_count, statements, results }
}

fn Builder.name_outputs(edit self, uses: [Size]) -> List<Size?> {
  var targets = List<Size?>()
  for count in uses {
    if count == 0 {
      targets.push(none)
    } else {
      targets.push(@temporary_count)
      @temporary_count += 1
    }
  }

  targets
}

fn Builder.call<Op: Operation>(
  edit self,
  calls: [Call<Op>],
  places: [Place],
  at: Size,
) -> Expression<Op> {
  call = calls[at]
  arguments = @expressions(calls, places, call.arguments)
  if call.op.signature().has_side_effects {
    is_next = @effects_end <= at and not has_side_effects(calls[@effects_end..at])
    if not is_next { panic("a side effect is out of order") }
    @effects_end = at + 1
  }

  :call(call.op, arguments)
}

fn Builder.expressions<Op: Operation>(
  edit self,
  calls: [Call<Op>],
  places: [Place],
  sources: [Source],
) -> List<Expression<Op>> {
  var expressions = List<Expression<Op>>()
  for source in sources {
    expressions.push(match source {
      :input(number) => :input(number)
      :output(at, _) if places[at] is :nested => @call(calls, places, at)
      :output(at, index) => :temporary(@targets[at][index] else panic("a used output has no name"))
    })
  }

  expressions
}

fn has_side_effects<Op: Operation>(calls: [Call<Op>]) -> Bool {
  calls.any(call => call.op.signature().has_side_effects)
}
