// Says what makes a plan right. Planning proves that of its plan, and building relies on it.
//
// A walk visits calls in the order that the plan's trees would make them. It returns none if it
// meets a side effect out of turn, an output that has no name, or a call that's nested too deep.
// Each function is given the side effects that have been made before it starts.
import ../meaning { Call, called }
import ../stacktrees { Operation }
import ./dataflow { Dataflow, Source }
import ./planning { Plan }

// `effects` has all the side effects so far, and `work` has the operations of this walk alone.
pub spec data Walk<Op: Operation> { effects: List<Call<Op>>, work: List<Op> }

pub spec fn Walk.then(self, rest: Walk<Op>) -> Walk<Op> {
  Walk { effects: rest.effects, work: @work + rest.work }
}

// Walks the statements from the call at `first` on, and then the results.
pub spec fn walk_from<Op: Operation>(
  flow: Dataflow<Op>,
  plan: Plan,
  first: Int,
  room: Int,
  effects: [Call<Op>],
) -> Walk<Op>? {
  decreases max(flow.calls.size - first, 0)

  if first >= flow.calls.size { return walk_sources(flow, plan, flow.stack, room, effects) }
  if plan.places.get(first) != :statement { return walk_from(flow, plan, first + 1, room, effects) }
  statement = try walk_call(flow, plan, first, room, effects)
  statement.then(try walk_from(flow, plan, first + 1, room, statement.effects))
}

pub spec fn walk_call<Op: Operation>(
  flow: Dataflow<Op>,
  plan: Plan,
  at: Int,
  room: Int,
  effects: [Call<Op>],
) -> Walk<Op>? {
  decreases (max(room, 0), 0)

  call = try flow.calls.get(at)
  if room <= 0 and call.arguments.size > 0 { return none }
  arguments = if room <= 0 {
    Walk<Op> { effects, work: [] }
  } else {
    try walk_sources(flow, plan, call.arguments, room - 1, effects)
  }

  work = arguments.work + [call.op]
  if not call.op.signature().has_side_effects { return Walk { ..arguments, work } }
  if not identical(arguments.effects, call.before.effects) { return none }
  Walk { effects: called(call.op, call.before).effects, work }
}

pub spec fn walk_sources<Op: Operation>(
  flow: Dataflow<Op>,
  plan: Plan,
  sources: [Source],
  room: Int,
  effects: [Call<Op>],
) -> Walk<Op>? {
  decreases (max(room, 0), 2 + sources.size)

  if sources.size == 0 { return Walk<Op> { effects, work: [] } }
  first = try walk_source(flow, plan, sources[0], room, effects)
  first.then(try walk_sources(flow, plan, sources[1..], room, first.effects))
}

pub spec fn walk_source<Op: Operation>(
  flow: Dataflow<Op>,
  plan: Plan,
  source: Source,
  room: Int,
  effects: [Call<Op>],
) -> Walk<Op>? {
  decreases (max(room, 0), 1)

  :output(at, index) = source else return Walk<Op> { effects, work: [] }
  counts = try plan.uses.counts.get(at)
  match try plan.places.get(at) {
    :left_out => none
    :nested => if counts.size == 1 { walk_call(flow, plan, at, room, effects) } else { none }
    :statement => if (try counts.get(index)) > 0 { Walk<Op> { effects, work: [] } } else { none }
  }
}

// A plan is made a piece at a time. Placing more calls doesn't change a walk that already works.

// This plan has placed more of the calls before `end`, and changed nothing else.
pub spec fn extends(later: Plan, earlier: Plan, end: Int) -> Bool {
  identical(later.uses, earlier.uses)
    and later.places.size == earlier.places.size
    and every at, place in earlier.places {
      later.places[at] == place or (place is :left_out and at < end)
    }
}

pub proof fn walk_from_lasts<Op: Operation>(
  flow: Dataflow<Op>,
  earlier: Plan,
  later: Plan,
  first: Int,
  room: Int,
  effects: [Call<Op>],
) {
  require extends(later, earlier, first), 0 <= first <= flow.calls.size
  decreases flow.calls.size - first
  claim if walk_from(flow, earlier, first, room, effects) is some(walk) {
    identical(walk_from(flow, later, first, room, effects), some(walk))
  }

  if first == flow.calls.size {
    walk_sources_lasts(flow, earlier, later, flow.stack, room, effects)
  } else if earlier.places.get(first) != :statement {
    walk_from_lasts(flow, earlier, later, first + 1, room, effects)
  } else if walk_call(flow, earlier, first, room, effects) is some(statement) {
    walk_sources_lasts(flow, earlier, later, flow.calls[first].arguments, room - 1, effects)
    walk_from_lasts(flow, earlier, later, first + 1, room, statement.effects)
  }
}

pub proof fn walk_sources_lasts<Op: Operation>(
  flow: Dataflow<Op>,
  earlier: Plan,
  later: Plan,
  sources: [Source],
  room: Int,
  effects: [Call<Op>],
) {
  require extends(later, earlier, flow.calls.size)
  decreases (max(room, 0), sources.size)
  claim if walk_sources(flow, earlier, sources, room, effects) is some(walk) {
    identical(walk_sources(flow, later, sources, room, effects), some(walk))
  }

  if sources.size > 0 and walk_source(flow, earlier, sources[0], room, effects) is some(first) {
    if room > 0 and sources[0] is :output(at, _) and at < flow.calls.size {
      walk_sources_lasts(flow, earlier, later, flow.calls[at].arguments, room - 1, effects)
    }

    walk_sources_lasts(flow, earlier, later, sources[1..], room, first.effects)
  }
}
