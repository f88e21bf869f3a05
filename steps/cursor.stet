// Follows the steps of flattened trees, and keeps the books that both kinds of code are written
// from.
import ../stacktrees { Operation }
import ./flat { Flat, Frame, Step, after_step, first_frame, first_steps_run, run_steps, uses_of }

pub type Cursor<Op: Operation> {
  pub readonly uses_left: List<Size>,    // How often each slot is used by the steps to come.
  pub readonly defined_count: Size = 0,  // How many slots have been given their values.
  pub readonly frame: ProofOnly<Frame<Op>>,
}

pub fn Cursor.new(flat: Flat<Op>) -> Cursor<Op> {
  proved require flat.is_sound()
  claim result.is_at(flat, 0)

  Cursor { uses_left: flat.use_counts, frame: proof_only(first_frame<Op>(flat.input_count)) }
}

// Moves past the step at this position.
pub inline fn Cursor.pass(edit self, flat: Flat<Op>, at: Size) {
  proved require flat.is_sound() and at < flat.steps.size and @is_at(flat, at)
  claim @is_at(flat, at + 1) and @follows(old self, flat.steps[at])
  claim @uses_left.sum() == (old @uses_left).sum() - flat.steps[at].use_count()

  proof first_steps_run(flat.steps, flat.input_count, at + 1)
  match flat.steps[at] {
    :use(slot) => @uses_left[slot] -= 1
    :apply(_) => {}
    :define(count) => @defined_count += count
    :keep(count) => for slot in 0..count {
      invariant @uses_left.sum() == (old @uses_left).sum() - slot

      @uses_left[slot] -= 1
    }
  }

  @frame = proof_only(after_step(@frame, flat.steps[at]) else @frame)
}

// The claims are written in terms of these definitions.

// The cursor has passed this many steps. The first one defines the inputs.
pub spec fn Cursor.is_at(self, flat: Flat<Op>, done: Int) -> Bool {
  0 <= done <= flat.steps.size
    and identical(run_steps(flat.steps[..done], flat.input_count), some(@frame))
    and @defined_count == @frame.slots.size <= @uses_left.size == flat.use_counts.size
    and (done == 0 or @frame.has_input_slots())
    and every slot, count in @uses_left {
      count == flat.use_counts[slot] - uses_of(flat.steps[..done], slot)
    }
}

// The cursor is one step on from `before`.
pub spec fn Cursor.follows(self, before: Cursor<Op>, step: Step<Op>) -> Bool {
  identical(after_step(before.frame, step), some(@frame))
    and before.defined_count == before.frame.slots.size
    and @defined_count == @frame.slots.size <= @uses_left.size == before.uses_left.size
    and @frame.has_input_slots()
    and every slot, count in @uses_left {
      count == before.uses_left[slot] - Int(step.uses_slot(slot))
    }
}
