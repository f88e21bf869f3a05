// Turns flattened trees into stack code. The slots are kept on the stack, in order, below the
// operands. A load copies its slot to the top, except for the last one, which moves it there. The
// first few inputs may be kept, and then they never move, and are still there at the end.
import ../meaning { State, leaves_in_place, moved_by, run, work_of_code }
import ../stacktrees { Instruction, Operation }
import ./flat {
  Flat, Frame, a_start_runs, above_inputs, after_step, inputs_are_stored_first, loads_of, run_steps,
  work_of_steps,
}
import ./sizes { to_size }
import ./slots {
  Positions, first_stay, held, held_after_removal, held_after_store, held_at, only_first_held,
}

type Emitter<Op: Operation> {
  code: List<Instruction<Op>> = [],
  loads_left: List<Size>,
  kept_count: Size,
  positions: Positions,
  stored_count: Size = 0,  // How many slots have been given their values.
  held_count: Size = 0,    // How many of those are still on the stack.
  operand_count: Size,
  input_count: ProofOnly<Size>,
}

pub fn code_of<Op: Operation>(flat: Flat<Op>, kept_count: Size) -> List<Instruction<Op>> {
  proved require flat.is_sound() and kept_count <= flat.input_count
  claim identical(
    run(result, flat.input_count),
    some(above_inputs(kept_count, flat.frame().operands)),
  )

  claim leaves_in_place(result, flat.input_count, kept_count)
  claim identical(work_of_code(result), work_of_steps(flat.steps))

  var emitter = Emitter<Op> {
    loads_left: flat.loads,
    kept_count,
    positions: Positions.new(flat.loads.size),
    operand_count: flat.input_count,
    input_count: proof_only(flat.input_count),
  }

  for at, step in flat.steps {
    invariant emitter.input_count == flat.input_count and emitter.loads_left.size == flat.loads.size
    invariant emitter.kept_count == kept_count
    invariant run_steps(flat.steps[..at], flat.input_count) is some(frame)
      and emitter.reaches(frame)
      and emitter.holds_only_needed()
    invariant every slot, count in emitter.loads_left {
      count == flat.loads[slot] - loads_of(flat.steps[..at], slot)
    }

    invariant identical(work_of_code(emitter.code), work_of_steps(flat.steps[..at]))

    proof a_start_runs(flat.steps, flat.input_count, at + 1)
    proof inputs_are_stored_first(flat.steps[..at], flat.input_count)
    spec frame = run_steps(flat.steps[..at], flat.input_count) else flat.frame()
    match step {
      :load(slot) => emitter.load(slot, proof_only(frame))
      :apply(op) => emitter.apply(op, proof_only(frame))
      :store => emitter.store(proof_only(frame))
    }
  }

  proof inputs_are_stored_first(flat.steps, flat.input_count)
  proof only_first_held(
    flat.frame().slots,
    emitter.positions.is_removed,
    emitter.stored_count,
    kept_count,
  )
  take emitter.code
}

// In each of these methods, `frame` is where the steps so far have got to.
fn Emitter.load(edit self, slot: Size, frame: ProofOnly<Frame<Op>>) {
  proved require @reaches(frame) and @holds_only_needed() and slot < frame.slots.size
  proved require @kept_count <= @stored_count
  claim after_step(frame, :load(slot)) is some(next) and @reaches(next) and @holds_only_needed()
  claim @loads_left == (old @loads_left).with_item_at(slot, (old @loads_left)[slot] - 1)
  claim @input_count == old @input_count
  claim identical(work_of_code(@code), work_of_code(old @code))

  @loads_left[slot] -= 1
  proof held_at(frame.slots, @positions.is_removed, @stored_count, slot)
  if @is_needed(slot) {
    proof first_stay(@positions.is_removed, @stored_count, @kept_count)
    @emit(:pick(@depth_of(slot)))
    @operand_count = to_size(@operand_count + 1)
  } else {
    @move_to_top(slot, frame)
  }
}

fn Emitter.apply(edit self, op: Op, frame: ProofOnly<Frame<Op>>) {
  proved require @reaches(frame) and op.signature().takes <= @operand_count
  proved require @kept_count <= @stored_count
  claim after_step(frame, :apply(op)) is some(next) and @reaches(next)
  claim identical(self, Emitter { ..old self, code: @code, operand_count: @operand_count })
  claim identical(work_of_code(@code), work_of_code(old @code) + [op])

  proof first_stay(@positions.is_removed, @stored_count, @kept_count)
  @emit(:apply(op))
  @operand_count = to_size(@operand_count - op.signature().takes + op.signature().gives)
}

// The operands are already where their slots belong, but those that nothing loads have to go.
fn Emitter.store(edit self, frame: ProofOnly<Frame<Op>>) {
  proved require @reaches(frame) and @holds_only_needed()
  proved require @kept_count <= @stored_count + @operand_count <= @loads_left.size
  spec next = after_step(frame, :store) else frame
  claim @reaches(next) and @holds_only_needed()
  claim @loads_left == old @loads_left and @input_count == old @input_count
  claim identical(work_of_code(@code), work_of_code(old @code))

  proof held_after_store(frame.slots, frame.operands.values, @positions.is_removed, @operand_count)
  first = @stored_count
  @stored_count += @operand_count
  @held_count += @operand_count
  @operand_count = 0
  for slot in reverse first..@stored_count {
    invariant @reaches(next) and @loads_left == old @loads_left and @input_count == old @input_count
    invariant identical(work_of_code(@code), work_of_code(old @code))
    invariant every other, is_removed in @positions.is_removed {
      is_removed == ((other < first or slot <= other < @stored_count) and not @is_needed(other))
    }

    if @is_needed(slot) { continue }
    @move_to_top(slot, proof_only(next))
    proof first_stay(@positions.is_removed, @stored_count, @kept_count)
    @emit(:drop)
    @operand_count -= 1
  }
}

// Makes an operand of a slot, which then can't be loaded again.
fn Emitter.move_to_top(edit self, slot: Size, frame: ProofOnly<Frame<Op>>) {
  proved require @reaches(frame) and @kept_count <= slot < frame.slots.size
  proved require not @positions.is_removed[slot]
  claim after_step(frame, :load(slot)) is some(next) and @reaches(next)
  claim @positions.is_removed == (old @positions.is_removed).with_item_at(slot, true)
  claim @loads_left == old @loads_left and @input_count == old @input_count
  claim identical(work_of_code(@code), work_of_code(old @code))

  proof held_at(frame.slots, @positions.is_removed, @stored_count, slot)
  proof held_after_removal(frame.slots, @positions.is_removed, @stored_count, slot)
  proof first_stay(@positions.is_removed, slot, @kept_count)
  @emit(:roll(@depth_of(slot)))
  @positions.remove(slot)
  @held_count -= 1
  @operand_count = to_size(@operand_count + 1)
}

// No instruction gets into the code unless it leaves the kept inputs alone.
fn Emitter.emit(edit self, take instruction: Instruction<Op>) {
  proved require leaves_in_place(@code, @input_count, @kept_count)
  proved require run(@code, @input_count) is some(state)
    and @kept_count + moved_by(instruction) <= state.values.size
  claim identical(@code, old @code + [old instruction])
  claim leaves_in_place(@code, @input_count, @kept_count)

  @code.push(instruction)
}

inline fn Emitter.is_needed(self, slot: Size) -> Bool {
  slot < @kept_count or @loads_left[slot] > 0
}

inline fn Emitter.depth_of(self, slot: Size) -> Size {
  to_size(@held_count + @operand_count - 1 - @positions.of_slot(slot))
}

// The code leaves the frame's slots on the stack, apart from the removed ones, and then its
// operands. It hasn't moved those that are kept.
spec fn Emitter.reaches(self, frame: Frame<Op>) -> Bool {
  is_removed = @positions.is_removed
  if not @stored_count == frame.slots.size <= is_removed.size == @loads_left.size { return false }
  below = held(frame.slots, is_removed, @stored_count)
  @held_count == below.size
    and @operand_count == frame.operands.values.size
    and leaves_in_place(@code, @input_count, @kept_count)
    and (every slot in 0..min(@kept_count, is_removed.size) { not is_removed[slot] })
    and identical(
      run(@code, @input_count),
      some(State { ..frame.operands, values: below + frame.operands.values }),
    )
}

// A slot has been removed exactly when it's been stored, isn't kept, and won't be loaded again.
spec fn Emitter.holds_only_needed(self) -> Bool {
  every slot, is_removed in @positions.is_removed {
    is_removed == (@kept_count <= slot < @stored_count and @loads_left.get(slot) == 0)
  }
}
