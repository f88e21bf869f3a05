// Decides which calls are nested in the expression that uses them, and which get a statement.
import ../stacktrees { Nesting, Operation }
import ./counting { Uses, count_uses }
import ./dataflow { Call, Dataflow, Source }

pub type Place = left_out | nested | statement

// `places` has an item for each call.
pub data Plan { places: List<Place>, uses: Uses }

// Statements keep their calls' order, and nesting a call delays it until its value is needed. The
// plan is made backward, so that side effects are met last to first. One can then be nested exactly
// when it's the latest that has no place yet.
pub fn plan_of<Op: Operation>(flow: Dataflow<Op>, max_nesting: Nesting) -> Plan {
  proved require flow.is_sound()

  var plan = Plan { places: List.filled(flow.calls.size, :left_out), uses: count_uses(flow) }
  var unplaced_effects = List<Size>()
  for at, call in flow.calls {
    if call.op.signature().has_side_effects { unplaced_effects.push(at) }
  }

  plan.nest(flow.calls, flow.stack, max_nesting, edit unplaced_effects)
  for at, call in reverse flow.calls {
    if plan.places[at] is :nested or not plan.uses.is_needed(call, at) { continue }
    plan.places[at] = :statement
    if call.op.signature().has_side_effects { _ = unplaced_effects.pop() }
    plan.nest(flow.calls, call.arguments, max_nesting - 1, edit unplaced_effects)
  }

  plan
}

// Nests as many of the sources' calls as it can, up to `room` levels deep.
// allow(deep-input): `room` is at most deepest_nesting.
fn Plan.nest<Op: Operation>(
  edit self,
  calls: [Call<Op>],
  sources: [Source],
  room: Size,
  edit unplaced_effects: List<Size>,
) {
  decreases room

  for source in reverse sources {
    :output(at, _) = source else continue
    call = calls[at]
    has_one_use = @uses.is_used_once(at)
    if not has_one_use or (room == 0 and not call.arguments.is_empty()) { continue }
    if call.op.signature().has_side_effects {
      if unplaced_effects.last() != at { continue }
      _ = unplaced_effects.pop()
    }

    @places[at] = :nested
    if room > 0 {
      @nest(calls, call.arguments, room - 1, edit unplaced_effects)
    }
  }
}
