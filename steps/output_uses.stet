// Counts the uses of each call's outputs. A use by a call that's left out doesn't count.
import ../stacktrees { Operation }
import ./dataflow { Call, Dataflow, Source }
import ./sizes { to_size }

// Both lists have an item for each call: the count for each of its outputs, and one of its uses.
pub data Uses { counts: List<List<Size>>, sites: ProofOnly<List<Site>> }

// A position among a call's arguments. The final stack counts as one more call, after the others.
pub data Site { user: Size, position: Size }

pub fn count_uses<Op: Operation>(flow: Dataflow<Op>) -> Uses {
  proved require flow.is_sound()
  claim result.covers(flow, 0)

  var uses = Uses {
    counts: flow.calls.map(call => List.filled(call.signature.gives, Size(0))),
    sites: proof_only(flow.calls.map(_ => Site { user: 0, position: 0 })),
  }

  uses.add(flow, flow.stack, flow.calls.size)
  for at, call in reverse flow.calls {
    // Only later calls can use this one, and their uses are all counted by now.
    invariant uses.covers(flow, at)

    if uses.is_needed(call, at) { uses.add(flow, call.arguments, at) }
  }

  uses
}

pub fn Uses.is_needed<Op: Operation>(self, call: Call<Op>, at: Size) -> Bool {
  call.signature.has_side_effects or @counts[at].any(count => count > 0)
}

// The call has one output, which has one use.
pub fn Uses.is_used_once(self, at: Size) -> Bool { @counts[at] is [1] }

fn Uses.add<Op: Operation>(edit self, flow: Dataflow<Op>, sources: [Source], user: Size) {
  proved require flow.is_sound() and user <= flow.calls.size and sources == sources_of(flow, user)
  proved require @covers(flow, user + 1)
  claim @covers(flow, user)

  for position, source in sources {
    invariant @covers(flow, user + 1) and @has_counted(sources[..position], user)

    :output(at, index) = source else continue
    @counts[at][index] = to_size(@counts[at][index] + 1)
    @sites = proof_only(@sites.with_item_at(at, Site { user, position }))
  }
}

// The claims are written in terms of these definitions.

pub spec fn sources_of<Op: Operation>(flow: Dataflow<Op>, user: Int) -> [Source] {
  if 0 <= user < flow.calls.size { flow.calls[user].arguments } else { flow.stack }
}

// The uses by `first` and all later users are counted.
pub spec fn Uses.covers<Op: Operation>(self, flow: Dataflow<Op>, first: Int) -> Bool {
  0 <= first
    and @counts.size == @sites.size == flow.calls.size
    and (every at, counts in @counts { counts.size == flow.calls[at].op.signature().gives })
    and every user in first..flow.calls.size + 1 {
      if @is_kept(flow, user) { @has_counted(sources_of(flow, user), user) }
    }
}

pub spec fn Uses.is_kept<Op: Operation>(self, flow: Dataflow<Op>, user: Int) -> Bool {
  not 0 <= user < min(flow.calls.size, @counts.size)
    or flow.calls[user].op.signature().has_side_effects
    or any count in @counts[user] { count > 0 }
}

// Each of these outputs has a count. If its call is said to be used once, this is the only use.
pub spec fn Uses.has_counted(self, sources: [Source], user: Int) -> Bool {
  every position, source in sources {
    if source is :output(at, index) {
      at < @counts.size == @sites.size
        and index < @counts[at].size
        and @counts[at][index] > 0
        and if @counts[at] is [1] { @sites[at].user == user and @sites[at].position == position }
    }
  }
}
