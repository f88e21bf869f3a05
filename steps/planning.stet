// Decides which calls are nested in the expression that uses them, and which get a statement.
import ../stacktrees { Nesting, Operation }
import ./dataflow { Call, Dataflow, Source }

pub type Place = left_out | nested | statement

// Both lists have an item for each call. `uses` counts the uses of each of its outputs.
pub data Plan { places: List<Place>, uses: List<List<Size>> }

// Statements keep their calls' order, and nesting a call delays it until its value is needed. The
// plan is made backward, so that side effects are met last to first. One can then be nested exactly
// when it's the latest that has no place yet.
pub fn plan_of<Op: Operation>(flow: Dataflow<Op>, max_nesting: Nesting) -> Plan {
  var plan = Plan { places: List.filled(flow.calls.size, :left_out), uses: count_uses(flow) }
  var unplaced_effects = List<Size>()
  for at, call in flow.calls {
    if call.op.signature().has_side_effects { unplaced_effects.push(at) }
  }

  plan.nest(flow.calls, flow.stack, max_nesting, edit unplaced_effects)
  for at, call in reverse flow.calls {
    if plan.places[at] is :nested or not is_needed(call, plan.uses[at]) { continue }
    plan.places[at] = :statement
    if call.op.signature().has_side_effects { _ = unplaced_effects.pop() }
    plan.nest(flow.calls, call.arguments, max_nesting - 1, edit unplaced_effects)
  }

  plan
}

// Nests as many of the sources' calls as it can, up to `room` levels deep.
// allow(deep-input): `room` is at most deepest_nesting.
fn Plan.nest<Op: Operation>(
  edit self,
  calls: [Call<Op>],
  sources: [Source],
  room: Size,
  edit unplaced_effects: List<Size>,
) {
  decreases room

  for source in reverse sources {
    :output(at, _) = source else continue
    call = calls[at]
    has_one_use = @uses[at] is [1]
    if not has_one_use or (room == 0 and not call.arguments.is_empty()) { continue }
    if call.op.signature().has_side_effects {
      if unplaced_effects.last() != at { continue }
      _ = unplaced_effects.pop()
    }

    @places[at] = :nested
    if room > 0 {
      @nest(calls, call.arguments, room - 1, edit unplaced_effects)
    }
  }
}

// A use by a call that's left out doesn't count.
fn count_uses<Op: Operation>(flow: Dataflow<Op>) -> List<List<Size>> {
  var uses = flow.calls.map(call => List.filled(call.op.signature().gives, Size(0)))
  add_uses(edit uses, flow.stack)
  for at, call in reverse flow.calls {
    if is_needed(call, uses[at]) { add_uses(edit uses, call.arguments) }
  }

  uses
}

fn add_uses(edit uses: [List<Size>], sources: [Source]) {
  for source in sources {
    if source is :output(at, index) { uses[at][index] += 1 }
  }
}

fn is_needed<Op: Operation>(call: Call<Op>, uses: [Size]) -> Bool {
  call.op.signature().has_side_effects or uses.any(count => count > 0)
}
