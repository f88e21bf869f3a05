// Turns flattened trees into stack code. The slots are kept on the stack, in order, below the
// operands. A use copies its slot to the top, except for the last one, which moves it there. The
// first few inputs may be kept, and then they never move, and are still there at the end.
import ../meaning { State, leaves_in_place, moved_by, run, work_of_code }
import ../stacktrees { Instruction, Operation }
import ./flat {
  Flat, Frame, a_start_runs, above_inputs, after_step, inputs_are_defined_first, uses_of, run_steps,
  work_of_steps,
}
import ./sizes { to_size }
import ./slots {
  Positions, first_stay, held, held_after_removal, held_after_adding, held_at, only_first_held,
}

type Emitter<Op: Operation> {
  code: List<Instruction<Op>> = [],
  uses_left: List<Size>,
  kept_count: Size,
  positions: Positions,
  defined_count: Size = 0,  // How many slots have been given their values.
  held_count: Size = 0,     // How many of those are still on the stack.
  operand_count: Size,
  input_count: ProofOnly<Size>,
}

pub fn code_of<Op: Operation>(flat: Flat<Op>, kept_count: Size) -> List<Instruction<Op>> {
  proved require flat.is_sound() and kept_count <= flat.input_count
  claim identical(
    run(result, flat.input_count),
    some(above_inputs(kept_count, flat.frame().operands)),
  )

  claim leaves_in_place(result, flat.input_count, kept_count)
  claim identical(work_of_code(result), work_of_steps(flat.steps))

  var emitter = Emitter<Op> {
    uses_left: flat.use_counts,
    kept_count,
    positions: Positions.new(flat.use_counts.size),
    operand_count: flat.input_count,
    input_count: proof_only(flat.input_count),
  }

  for at, step in flat.steps {
    invariant emitter.input_count == flat.input_count
      and emitter.uses_left.size == flat.use_counts.size
    invariant emitter.kept_count == kept_count
    invariant run_steps(flat.steps[..at], flat.input_count) is some(frame)
      and emitter.reaches(frame)
      and emitter.holds_only_needed()
    invariant every slot, count in emitter.uses_left {
      count == flat.use_counts[slot] - uses_of(flat.steps[..at], slot)
    }

    invariant identical(work_of_code(emitter.code), work_of_steps(flat.steps[..at]))

    proof a_start_runs(flat.steps, flat.input_count, at + 1)
    proof inputs_are_defined_first(flat.steps[..at], flat.input_count)
    spec frame = run_steps(flat.steps[..at], flat.input_count) else flat.frame()
    match step {
      :use(slot) => emitter.use_slot(slot, proof_only(frame))
      :apply(op) => emitter.apply(op, proof_only(frame))
      :define => emitter.define_slots(proof_only(frame))
    }
  }

  proof inputs_are_defined_first(flat.steps, flat.input_count)
  proof only_first_held(
    flat.frame().slots,
    emitter.positions.is_removed,
    emitter.defined_count,
    kept_count,
  )
  take emitter.code
}

// In each of these methods, `frame` is where the steps so far have got to.
fn Emitter.use_slot(edit self, slot: Size, frame: ProofOnly<Frame<Op>>) {
  proved require @reaches(frame) and @holds_only_needed() and slot < frame.slots.size
  proved require @kept_count <= @defined_count
  claim after_step(frame, :use(slot)) is some(next) and @reaches(next) and @holds_only_needed()
  claim @uses_left == (old @uses_left).with_item_at(slot, (old @uses_left)[slot] - 1)
  claim @input_count == old @input_count
  claim identical(work_of_code(@code), work_of_code(old @code))

  @uses_left[slot] -= 1
  proof held_at(frame.slots, @positions.is_removed, @defined_count, slot)
  if @is_needed(slot) {
    proof first_stay(@positions.is_removed, @defined_count, @kept_count)
    @emit(:pick(@depth_of(slot)))
    @operand_count = to_size(@operand_count + 1)
  } else {
    @move_to_top(slot, frame)
  }
}

fn Emitter.apply(edit self, op: Op, frame: ProofOnly<Frame<Op>>) {
  proved require @reaches(frame) and op.signature().takes <= @operand_count
  proved require @kept_count <= @defined_count
  claim after_step(frame, :apply(op)) is some(next) and @reaches(next)
  claim identical(self, Emitter { ..old self, code: @code, operand_count: @operand_count })
  claim identical(work_of_code(@code), work_of_code(old @code) + [op])

  proof first_stay(@positions.is_removed, @defined_count, @kept_count)
  @emit(:apply(op))
  @operand_count = to_size(@operand_count - op.signature().takes + op.signature().gives)
}

// The operands are already where their slots belong, but those that nothing uses have to go.
fn Emitter.define_slots(edit self, frame: ProofOnly<Frame<Op>>) {
  proved require @reaches(frame) and @holds_only_needed()
  proved require @kept_count <= @defined_count + @operand_count <= @uses_left.size
  spec next = after_step(frame, :define) else frame
  claim @reaches(next) and @holds_only_needed()
  claim @uses_left == old @uses_left and @input_count == old @input_count
  claim identical(work_of_code(@code), work_of_code(old @code))

  proof held_after_adding(frame.slots, frame.operands.values, @positions.is_removed, @operand_count)
  first = @defined_count
  @defined_count += @operand_count
  @held_count += @operand_count
  @operand_count = 0
  for slot in reverse first..@defined_count {
    invariant @reaches(next) and @uses_left == old @uses_left and @input_count == old @input_count
    invariant identical(work_of_code(@code), work_of_code(old @code))
    invariant every other, is_removed in @positions.is_removed {
      is_removed == ((other < first or slot <= other < @defined_count) and not @is_needed(other))
    }

    if @is_needed(slot) { continue }
    @move_to_top(slot, proof_only(next))
    proof first_stay(@positions.is_removed, @defined_count, @kept_count)
    @emit(:drop)
    @operand_count -= 1
  }
}

// Makes an operand of a slot, which then can't be used again.
fn Emitter.move_to_top(edit self, slot: Size, frame: ProofOnly<Frame<Op>>) {
  proved require @reaches(frame) and @kept_count <= slot < frame.slots.size
  proved require not @positions.is_removed[slot]
  claim after_step(frame, :use(slot)) is some(next) and @reaches(next)
  claim @positions.is_removed == (old @positions.is_removed).with_item_at(slot, true)
  claim @uses_left == old @uses_left and @input_count == old @input_count
  claim identical(work_of_code(@code), work_of_code(old @code))

  proof held_at(frame.slots, @positions.is_removed, @defined_count, slot)
  proof held_after_removal(frame.slots, @positions.is_removed, @defined_count, slot)
  proof first_stay(@positions.is_removed, slot, @kept_count)
  @emit(:roll(@depth_of(slot)))
  @positions.remove(slot)
  @held_count -= 1
  @operand_count = to_size(@operand_count + 1)
}

// No instruction gets into the code unless it leaves the kept inputs alone.
fn Emitter.emit(edit self, take instruction: Instruction<Op>) {
  proved require leaves_in_place(@code, @input_count, @kept_count)
  proved require run(@code, @input_count) is some(state)
    and @kept_count + moved_by(instruction) <= state.values.size
  claim identical(@code, old @code + [old instruction])
  claim leaves_in_place(@code, @input_count, @kept_count)

  @code.push(instruction)
}

inline fn Emitter.is_needed(self, slot: Size) -> Bool { slot < @kept_count or @uses_left[slot] > 0 }

inline fn Emitter.depth_of(self, slot: Size) -> Size {
  to_size(@held_count + @operand_count - 1 - @positions.of_slot(slot))
}

// The code leaves the frame's slots on the stack, apart from the removed ones, and then its
// operands. It hasn't moved those that are kept.
spec fn Emitter.reaches(self, frame: Frame<Op>) -> Bool {
  is_removed = @positions.is_removed
  if not @defined_count == frame.slots.size <= is_removed.size == @uses_left.size { return false }
  below = held(frame.slots, is_removed, @defined_count)
  @held_count == below.size
    and @operand_count == frame.operands.values.size
    and leaves_in_place(@code, @input_count, @kept_count)
    and (every slot in 0..min(@kept_count, is_removed.size) { not is_removed[slot] })
    and identical(
      run(@code, @input_count),
      some(State { ..frame.operands, values: below + frame.operands.values }),
    )
}

// A slot has been removed exactly when it's been defined, isn't kept, and won't be used again.
spec fn Emitter.holds_only_needed(self) -> Bool {
  every slot, is_removed in @positions.is_removed {
    is_removed == (@kept_count <= slot < @defined_count and @uses_left.get(slot) == 0)
  }
}
