// Turns flattened trees into stack code. The slots are kept on the stack, in order, below the
// operands. A use copies its slot to the top, except for the last one, which moves it there. The
// inputs that are kept never move, so they're still there at the end.
import ../meaning { State, leaves_in_place, moved_by, run, work_of_code }
import ../stacktrees { Instruction, Operation }
import ./cursor { Cursor }
import ./flat { Flat, Frame, after_step, work_of_steps }
import ./sizes { to_size }
import ./slots {
  Positions, first_stay, held, held_after_adding, held_after_removal, held_at, only_first_held,
}

type Emitter<Op: Operation> {
  code: List<Instruction<Op>> = [],
  height: Size,  // How many values the code leaves on the stack.
  kept_count: Size,
  positions: Positions,
}

pub fn code_of<Op: Operation>(flat: Flat<Op>) -> List<Instruction<Op>> {
  proved require flat.is_sound()
  claim identical(run(result, flat.input_count), some(flat.frame().stack()))
  claim leaves_in_place(result, flat.input_count, flat.kept_count)
  claim identical(work_of_code(result), work_of_steps(flat.steps))

  var cursor = Cursor.new(flat)
  var emitter = Emitter<Op> {
    height: flat.input_count,
    kept_count: flat.kept_count,
    positions: Positions.new(flat.use_counts.size),
  }

  for at, step in flat.steps {
    invariant cursor.is_at(flat, at) and emitter.is_level_with(cursor)
    invariant emitter.kept_count == flat.kept_count
    invariant identical(work_of_code(emitter.code), work_of_steps(flat.steps[..at]))

    spec before = cursor
    cursor.pass(flat, at)
    match step {
      :use(slot) => emitter.use_slot(slot, cursor, proof_only(before))
      :apply(op) => emitter.apply(op, proof_only(before.frame))
      :define(count) => emitter.define_slots(count, cursor, proof_only(before))
      :keep(_) => {}  // They're already at the bottom of the stack.
    }
  }

  proof only_first_held(
    cursor.frame.slots, emitter.positions.is_removed, cursor.defined_count, flat.kept_count,
  )
  take emitter.code
}

// In these methods, `cursor` has just passed the step, and `frame` is where the code has got to.
fn Emitter.use_slot(edit self, slot: Size, cursor: Cursor<Op>, before: ProofOnly<Cursor<Op>>) {
  proved require @is_level_with(before) and cursor.follows(before, :use(slot))
  claim @is_level_with(cursor)
  claim identical(work_of_code(@code), work_of_code(old @code))

  spec frame = before.frame
  proof held_at(frame.slots, @positions.is_removed, frame.slots.size, slot)
  if @is_needed(slot, cursor) {
    proof first_stay(@positions.is_removed, frame.slots.size, @kept_count)
    @emit(:pick(@depth_of(slot)), proof_only(frame.input_count))
    @height = to_size(@height + 1)
  } else {
    @move_to_top(slot, proof_only(frame))
  }
}

fn Emitter.apply(edit self, op: Op, frame: ProofOnly<Frame<Op>>) {
  proved require @reaches(frame) and op.signature().takes <= frame.operands.values.size
  proved require @kept_count <= frame.slots.size
  claim after_step(frame, :apply(op)) is some(next) and @reaches(next)
  claim identical(self, Emitter { ..old self, code: @code, height: @height })
  claim identical(work_of_code(@code), work_of_code(old @code) + [op])

  proof first_stay(@positions.is_removed, frame.slots.size, @kept_count)
  @emit(:apply(op), proof_only(frame.input_count))
  @height = to_size(@height - op.signature().takes + op.signature().gives)
}

// The operands are already where their slots belong, but the unused ones have to go, unless
// they're kept.
fn Emitter.define_slots(edit self, count: Size, cursor: Cursor<Op>, before: ProofOnly<Cursor<Op>>) {
  proved require @is_level_with(before) and cursor.follows(before, :define(count))
  claim @is_level_with(cursor)
  claim identical(work_of_code(@code), work_of_code(old @code))

  spec frame = before.frame
  proof held_after_adding(frame.slots, frame.operands.values, @positions.is_removed, count)
  end = cursor.defined_count
  for slot in reverse max(end - count, @kept_count)..end {
    invariant @reaches(cursor.frame) and @positions.is_removed.size == cursor.uses_left.size
    invariant identical(work_of_code(@code), work_of_code(old @code))
    invariant every other, is_removed in @positions.is_removed {
      is_removed == ((other < end - count or slot <= other < end) and not @is_needed(other, cursor))
    }

    if cursor.uses_left[slot] > 0 { continue }
    @move_to_top(slot, cursor.frame)
    proof first_stay(@positions.is_removed, end, @kept_count)
    @emit(:drop, proof_only(frame.input_count))
    @height -= 1
  }
}

// Makes an operand of a slot, which then can't be used again.
fn Emitter.move_to_top(edit self, slot: Size, frame: ProofOnly<Frame<Op>>) {
  proved require @reaches(frame) and @kept_count <= slot < frame.slots.size
  proved require not @positions.is_removed[slot]
  claim after_step(frame, :use(slot)) is some(next) and @reaches(next)
  claim @positions.is_removed == (old @positions.is_removed).with_item_at(slot, true)
  claim identical(work_of_code(@code), work_of_code(old @code))

  proof held_at(frame.slots, @positions.is_removed, frame.slots.size, slot)
  proof held_after_removal(frame.slots, @positions.is_removed, frame.slots.size, slot)
  proof first_stay(@positions.is_removed, slot, @kept_count)
  @emit(:roll(@depth_of(slot)), proof_only(frame.input_count))
  @positions.remove(slot)
}

// No instruction gets into the code unless it leaves the kept inputs alone.
fn Emitter.emit(edit self, take instruction: Instruction<Op>, input_count: ProofOnly<Size>) {
  proved require leaves_in_place(@code, input_count, @kept_count)
  proved require run(@code, input_count) is some(state)
    and @kept_count + moved_by(instruction) <= state.values.size
  claim identical(@code, old @code + [old instruction])
  claim leaves_in_place(@code, input_count, @kept_count)

  @code.push(instruction)
}

inline fn Emitter.is_needed(self, slot: Size, cursor: Cursor<Op>) -> Bool {
  slot < @kept_count or cursor.uses_left[slot] > 0
}

inline fn Emitter.depth_of(self, slot: Size) -> Size {
  to_size(@height - 1 - @positions.of_slot(slot))
}

// The code does the steps that the cursor has passed. A slot has been removed exactly when it's
// been defined, isn't kept, and won't be used again.
spec fn Emitter.is_level_with(self, cursor: Cursor<Op>) -> Bool {
  @reaches(cursor.frame)
    and @positions.is_removed.size == cursor.uses_left.size
    and every slot, is_removed in @positions.is_removed {
      is_removed == (@kept_count <= slot < cursor.defined_count and cursor.uses_left[slot] == 0)
    }
}

// The code leaves the frame's slots on the stack, apart from the removed ones, and then its
// operands. It hasn't moved those that are kept.
spec fn Emitter.reaches(self, frame: Frame<Op>) -> Bool {
  is_removed = @positions.is_removed
  if frame.slots.size > is_removed.size { return false }
  values = held(frame.slots, is_removed, frame.slots.size) + frame.operands.values
  @height == values.size
    and @kept_count <= frame.input_count
    and leaves_in_place(@code, frame.input_count, @kept_count)
    and (every slot in 0..min(@kept_count, is_removed.size) { not is_removed[slot] })
    and identical(run(@code, frame.input_count), some(State { ..frame.operands, values }))
}
