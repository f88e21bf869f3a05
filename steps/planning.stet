// Decides which calls are nested in the expression that uses them, and which get a statement.
import ../meaning { times }
import ../stacktrees { Nesting, Operation }
import ./output_uses { Site, Uses, count_uses, sources_of }
import ./dataflow { Dataflow, Source, effects_before }
import ./walking {
  extends, walk_call, walk_from, walk_from_lasts, walk_source, walk_sources, walk_sources_lasts,
}

pub type Place = left_out | nested | statement

// `places` has an item for each call.
pub data Plan { places: List<Place>, uses: Uses }

// A call is open once its arguments are being placed, or have been. Those from `front` on are open,
// and so are the nested ones. `waiting_effects` has the other calls with side effects, in order.
type Planner { plan: Plan, waiting_effects: List<Size>, front: Size }

// Statements keep their calls' order, and nesting a call delays it until its value is needed. The
// plan is made backward, so that side effects are met last to first. One can then be nested exactly
// when it's the latest that's still waiting.
pub fn plan_of<Op: Operation>(flow: Dataflow<Op>, max_nesting: Nesting) -> Plan {
  proved require flow.is_sound()
  claim result.is_for(flow)
  claim walk_from(flow, result, 0, max_nesting, []) is some(walk)
    and identical(walk.effects, flow.state().effects)
    and every op: Op { times(walk.work, op) <= times(flow.work(), op) }

  var planner = Planner.new(flow)
  planner.place_all(flow, flow.stack, proof_only(flow.calls.size), max_nesting)
  for at in reverse 0..flow.calls.size {
    invariant planner.is_sound(flow) and planner.front == at
    invariant walk_from(flow, planner.plan, at, max_nesting, planner.effects(flow)) is some(walk)
      and identical(walk.effects, flow.state().effects)
      and every op: Op {
        times(walk.work, op) + planner.closed(flow, op) <= times(flow.work(), op)
      }

    planner.step_back(flow, max_nesting)
  }

  prove planner.waiting_effects.size == 0
  take planner.plan
}

fn Planner.new<Op: Operation>(flow: Dataflow<Op>) -> Planner {
  proved require flow.is_sound()
  claim result.is_sound(flow) and result.front == flow.calls.size
  claim every place in result.plan.places { place is :left_out }
  claim identical(result.effects(flow), flow.state().effects)
  claim every op: Op { result.closed(flow, op) == times(flow.work(), op) }

  var waiting_effects = List<Size>()
  for at, call in flow.calls {
    // The list has every side effect before this call.
    invariant skips_no_effect(flow, waiting_effects)
      and has_no_effects(flow, end_of(waiting_effects, waiting_effects.size), at)

    if call.signature.has_side_effects { waiting_effects.push(at) }
  }

  plan = Plan { places: List.filled(flow.calls.size, :left_out), uses: count_uses(flow) }
  Planner { plan, waiting_effects, front: flow.calls.size }
}

// Passes the call before `front`, which gets a statement if it's needed and isn't nested.
fn Planner.step_back<Op: Operation>(edit self, flow: Dataflow<Op>, room: Nesting) {
  proved require flow.is_sound() and @is_sound(flow) and @front > 0
  claim @is_sound(flow) and @front == old @front - 1
  claim if walk_from(flow, old @plan, old @front, room, (old self).effects(flow)) is some(rest) {
    walk_from(flow, @plan, @front, room, @effects(flow)) is some(walk)
      and identical(walk.effects, rest.effects)
      and every op: Op {
        times(walk.work, op) + @closed(flow, op)
          <= times(rest.work, op) + (old self).closed(flow, op)
      }
  }

  at = @front - 1
  call = flow.calls[at]
  @front = at
  if @plan.places[at] is :nested or not @plan.uses.is_needed(call, at) { return }
  proof placing_opens(flow, @plan.places, at, :statement, at)
  @plan.places[at] = :statement
  if call.signature.has_side_effects {
    proof same_effects(flow, end_of(@waiting_effects, @waiting_effects.size - 1), at)
    _ = @waiting_effects.pop()
  }

  @place_all(flow, call.arguments, proof_only(at), room - 1)
  prove walk_call(flow, @plan, at, room, @effects(flow)) is some(walk)
    and identical(walk.effects, (old self).effects(flow))
  proof walk_from_lasts(flow, old @plan, @plan, at + 1, room, (old self).effects(flow))
}

// Places the calls that a user's sources come from, and nests them up to `room` levels deep.
// allow(deep-input): `room` is at most deepest_nesting.
fn Planner.place_all<Op: Operation>(
  edit self,
  flow: Dataflow<Op>,
  sources: [Source],
  user: ProofOnly<Size>,
  room: Size,
) {
  proved require flow.is_sound() and @is_sound(flow) and @can_place(flow, user, sources.size)
  proved require sources == sources_of(flow, user)
  decreases (room, 1)
  claim @is_sound(flow) and @follows(old self, user, 0)
  claim walk_sources(flow, @plan, sources, room, @effects(flow)) is some(walk)
    and identical(walk.effects, (old self).effects(flow))
    and every op: Op {
      times(walk.work, op) + @closed(flow, op) == (old self).closed(flow, op)
    }

  for position, source in reverse sources {
    invariant @is_sound(flow) and @follows(old self, user, position)
    invariant walk_sources(flow, @plan, sources[position..], room, @effects(flow)) is some(walk)
      and identical(walk.effects, (old self).effects(flow))
      and every op: Op {
        times(walk.work, op) + @closed(flow, op) == (old self).closed(flow, op)
      }

    spec before = self
    @place(flow, source, proof_only(Site { user, position }), room)
    proof walk_sources_lasts(
      flow,
      before.plan,
      @plan,
      sources[position + 1..],
      room,
      before.effects(flow),
    )
  }
}

// allow(deep-input): `room` is at most deepest_nesting.
fn Planner.place<Op: Operation>(
  edit self,
  flow: Dataflow<Op>,
  source: Source,
  site: ProofOnly<Site>,
  room: Size,
) {
  proved require flow.is_sound() and @is_sound(flow)
  proved require @can_place(flow, site.user, site.position + 1)
  proved require sources_of(flow, site.user).get(site.position) == source
  decreases (room, 0)
  claim @is_sound(flow) and @follows(old self, site.user, site.position)
  claim walk_source(flow, @plan, source, room, @effects(flow)) is some(walk)
    and identical(walk.effects, (old self).effects(flow))
    and every op: Op {
      times(walk.work, op) + @closed(flow, op) == (old self).closed(flow, op)
    }

  :output(at, _) = source else return
  call = flow.calls[at]
  has_side_effects = call.signature.has_side_effects
  if not @plan.uses.is_used_once(at)
      or (room == 0 and not call.arguments.is_empty())
      or (has_side_effects and @waiting_effects.last() != at) {
    proof placing_opens(flow, @plan.places, at, :statement, @front)
    @plan.places[at] = :statement
    return
  }

  proof placing_opens(flow, @plan.places, at, :nested, @front)
  @plan.places[at] = :nested
  if has_side_effects {
    proof same_effects(flow, end_of(@waiting_effects, @waiting_effects.size - 1), at)
    _ = @waiting_effects.pop()
  }

  if room > 0 { @place_all(flow, call.arguments, proof_only(at), room - 1) }
}

// The claims are written in terms of these definitions.

// The plan has a place for each call, and a count for each of its outputs.
pub spec fn Plan.is_for<Op: Operation>(self, flow: Dataflow<Op>) -> Bool {
  @places.size == @uses.counts.size == flow.calls.size
    and every at, counts in @uses.counts { counts.size == flow.calls[at].op.signature().gives }
}

spec fn Planner.is_sound<Op: Operation>(self, flow: Dataflow<Op>) -> Bool {
  @plan.uses.covers(flow, 0)
    and @front <= @plan.places.size == flow.calls.size
    and @places_only_what_is_used(flow)
    and skips_no_effect(flow, @waiting_effects)
    and every at, call in flow.calls {
      if call.op.signature().has_side_effects {
        (at < end_of(@waiting_effects, @waiting_effects.size)) == not @is_open(at)
      }
    }
}

// Only a call that's used once is nested, and such a call has no place until its user is open.
spec fn Planner.places_only_what_is_used<Op: Operation>(self, flow: Dataflow<Op>) -> Bool {
  every at, place in @plan.places {
    place is :left_out
      or (@plan.uses.is_kept(flow, at)
        and if only_use(@plan.uses, at) is some(site) {
          at >= @front or @is_open(site.user)
        } else {
          place is :statement
        })
  }
}

spec fn only_use(uses: Uses, at: Int) -> Site? {
  if uses.counts.get(at) is some([1]) { uses.sites.get(at) } else { none }
}

spec fn Planner.is_open(self, at: Int) -> Bool { at >= @front or @plan.places.get(at) == :nested }

// The user is open, and what only its first `count` sources use has no place yet.
spec fn Planner.can_place<Op: Operation>(self, flow: Dataflow<Op>, user: Int, count: Int) -> Bool {
  0 <= user <= @front
    and @is_open(user)
    and @plan.uses.is_kept(flow, user)
    and every at in 0..min(user, @plan.places.size) {
      if only_use(@plan.uses, at) is some(site) and site.user == user and site.position < count {
        @plan.places[at] is :left_out
      }
    }
}

// What has been placed since `before` is for this user's sources from `first` on, or for users that
// weren't open yet.
spec fn Planner.follows(self, before: Planner, user: Int, first: Int) -> Bool {
  @front == before.front
    and extends(@plan, before.plan, user)
    and every at, place in before.plan.places {
      if @plan.places[at] != place and only_use(@plan.uses, at) is some(site) {
        (site.user == user and site.position >= first) or not before.is_open(site.user)
      }
    }
}

// The side effects that are still waiting, which the trees will make before all that's open.
spec fn Planner.effects<Op: Operation>(self, flow: Dataflow<Op>) -> [meaning.Call<Op>] {
  effects_before(flow.calls, end_of(@waiting_effects, @waiting_effects.size))
}

// How many calls of an operation aren't open yet. A walk only visits a call that has been opened,
// which happens to each at most once.
spec fn Planner.closed<Op: Operation>(self, flow: Dataflow<Op>, op: Op) -> Int {
  not_nested(flow, @plan.places, op, @front)
}

spec fn not_nested<Op: Operation>(flow: Dataflow<Op>, places: [Place], op: Op, end: Int) -> Int {
  if not 0 < end <= flow.calls.size { return 0 }
  is_counted = places.get(end - 1) != :nested and identical(flow.calls[end - 1].op, op)
  not_nested(flow, places, op, end - 1) + Int(is_counted)
}

// The position after the first `count` of these calls.
spec fn end_of(calls: [Size], count: Int) -> Int {
  if 0 < count <= calls.size { calls[count - 1] + 1 } else { 0 }
}

// These are the first few calls with side effects, in order.
spec fn skips_no_effect<Op: Operation>(flow: Dataflow<Op>, calls: [Size]) -> Bool {
  every count, at in calls {
    at < flow.calls.size
      and flow.calls[at].op.signature().has_side_effects
      and has_no_effects(flow, end_of(calls, count), at)
  }
}

spec fn has_no_effects<Op: Operation>(flow: Dataflow<Op>, start: Int, end: Int) -> Bool {
  0 <= start <= end <= flow.calls.size
    and every at in start..end { not flow.calls[at].op.signature().has_side_effects }
}

proof fn same_effects<Op: Operation>(flow: Dataflow<Op>, start: Int, end: Int) {
  require flow.is_sound(), has_no_effects(flow, start, end)
  decreases end
  claim identical(effects_before(flow.calls, start), effects_before(flow.calls, end))

  if start < end { same_effects(flow, start, end - 1) }
}

// Giving a call a place only changes the count if that nests it.
proof fn placing_opens<Op: Operation>(
  flow: Dataflow<Op>,
  places: [Place],
  at: Int,
  place: Place,
  end: Int,
) {
  require 0 <= at < places.size == flow.calls.size, places[at] is not :nested
  require 0 <= end <= places.size
  decreases end
  claim every op: Op {
    not_nested(flow, places.with_item_at(at, place), op, end)
      == not_nested(flow, places, op, end)
        - Int(at < end and place is :nested and identical(flow.calls[at].op, op))
  }

  if end > 0 { placing_opens(flow, places, at, place, end - 1) }
}
