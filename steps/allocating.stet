// Turns flattened trees into code that keeps its slots in registers, and has no shuffle but drop. A
// slot has a register from when it's defined until its last use, so an unused one gets none.
// If its only load would come straight after its store, both are left out.
import ../meaning {
  State, has_no_needless_pair, inputs, run_machine, run_machine_on, was_last_used_by_pair,
  work_of_machine_code,
}
import ../stacktrees { MachineInstruction, Operation }
import ./cursor { Cursor }
import ./flat { Flat, Frame, Step, after_step, uses_of, work_of_steps }
import ./liveness { live_count, most_live }
import ./sizes { to_size }

// The code uses only registers below `register_count`, which also counts those whose stores and
// loads were all left out.
pub data Allocation<Op: Operation> { code: List<MachineInstruction<Op>>, register_count: Size }

type Allocator<Op: Operation> { code: List<MachineInstruction<Op>> = [], registers: Registers }

// The first `count` registers have been used. Each of them now belongs to one slot, or is free.
type Registers { of_slot: List<Size?>, free: List<Size> = [], count: Size = 0 }
  claim @free.size + @of_slot.count(register => register is not none) == @count
  claim every at, register in @free {
    register < @count and every other in 0..at { @free[other] != register }
  }
  claim every slot, held in @of_slot {
    if held is some(register) {
      register < @count
        and not @free.has(register)
        and every other in 0..slot { @of_slot[other] != held }
    }
  }

pub fn allocation_of<Op: Operation>(flat: Flat<Op>) -> Allocation<Op> {
  proved require flat.is_sound()
  claim identical(run_machine(result.code, flat.input_count), some(flat.frame().stack()))
  claim identical(work_of_machine_code(result.code), work_of_steps(flat.steps))
  claim is_bare(result.code, result.register_count) and has_no_needless_pair(result.code)
  claim result.register_count == most_live(flat.steps, flat.totals())
  claim result.code.size
    <= flat.use_counts.size + flat.totals().sum() + work_of_steps(flat.steps).size

  var cursor = Cursor.new(flat)
  var allocator = Allocator<Op> {
    registers: Registers { of_slot: List.filled(flat.use_counts.size, none) },
  }

  for at, step in flat.steps {
    invariant cursor.is_at(flat, at) and allocator.is_level_with(cursor)
    invariant identical(work_of_machine_code(allocator.code), work_of_steps(flat.steps[..at]))
    invariant allocator.registers.count == most_live(flat.steps[..at], flat.totals())
    invariant allocator.code.size + cursor.uses_left.sum()
      <= cursor.defined_count + flat.use_counts.sum() + work_of_steps(flat.steps[..at]).size

    spec before = cursor
    cursor.pass(flat, at)
    match step {
      :use(slot) => allocator.load(slot, cursor.uses_left[slot] == 0, proof_only(before.frame))
      :keep(count) => allocator.load_inputs(count, cursor, proof_only(before))
      :apply(op) => allocator.apply(op, proof_only(before.frame))
      :define(count) => {
        allocator.define_slots(count, cursor, proof_only(before))
        proof held_are_live(
          allocator.registers.of_slot,
          flat.steps[..at + 1],
          flat.totals(),
          cursor.defined_count,
        )
      }
    }
  }

  Allocation { code: take allocator.code, register_count: allocator.registers.count }
}

// In these methods, `cursor` has just passed the step, and `frame` is where the code has got to.
fn Allocator.load(edit self, slot: Size, is_last_use: Bool, frame: ProofOnly<Frame<Op>>) {
  proved require @reaches(frame) and @registers.of_slot.get(slot) is some(some(_))
  spec held = old @registers.of_slot
  claim after_step(frame, :use(slot)) is some(next) and @reaches(next)
  claim @registers.of_slot == if is_last_use { held.with_item_at(slot, none) } else { held }
  claim @registers.count == old @registers.count and @code.size <= (old @code).size + 1
  claim identical(work_of_machine_code(@code), work_of_machine_code(old @code))

  register = @registers.get(slot)
  if is_last_use { @registers.release(slot) }

  // A value that was just stored can stay on the stack instead, unless a later load needs it.
  if is_last_use and @code.last() is some(:store(stored)) and stored == register {
    _ = @code.pop()
  } else {
    @code.push(:load(register))
  }
}

// Inputs that begin the results have been stored like any others, so they have to be loaded.
fn Allocator.load_inputs(
  edit self,
  count: Size,
  cursor: Cursor<Op>,
  before: ProofOnly<Cursor<Op>>,
) {
  proved require @is_level_with(before) and cursor.follows(before, :keep(count))
  claim @is_level_with(cursor)
  claim @registers.count == old @registers.count and @code.size <= (old @code).size + count
  claim identical(work_of_machine_code(@code), work_of_machine_code(old @code))

  for slot in 0..count {
    invariant @reaches(Frame { ..before.frame, kept_count: slot })
    invariant @registers.count == old @registers.count and @code.size <= (old @code).size + slot
    invariant identical(work_of_machine_code(@code), work_of_machine_code(old @code))
    invariant @registers.of_slot.size == cursor.uses_left.size
    invariant every other, register in @registers.of_slot {
      (register is not none)
        == (slot <= other < count or (other < cursor.defined_count and cursor.uses_left[other] > 0))
    }

    @load(slot, cursor.uses_left[slot] == 0, proof_only(Frame { ..before.frame, kept_count: slot }))
  }
}

fn Allocator.apply(edit self, op: Op, frame: ProofOnly<Frame<Op>>) {
  proved require @reaches(frame) and op.signature().takes <= frame.operands.values.size
  claim after_step(frame, :apply(op)) is some(next) and @reaches(next)
  claim identical(work_of_machine_code(@code), work_of_machine_code(old @code) + [op])
  claim @code.size == (old @code).size + 1

  @code.push(:plain(:apply(op)))
}

// The last operand is on top, so the new slots are filled from last to first.
fn Allocator.define_slots(
  edit self,
  count: Size,
  cursor: Cursor<Op>,
  before: ProofOnly<Cursor<Op>>,
) {
  proved require @is_level_with(before) and cursor.follows(before, :define(count))
  claim @is_level_with(cursor)
  claim @registers.count == max(old @registers.count, @registers.held_count())
  claim identical(work_of_machine_code(@code), work_of_machine_code(old @code))
  claim @code.size == (old @code).size + count

  spec operands = before.frame.operands
  end = cursor.defined_count
  first = end - count
  for slot in reverse first..end {
    invariant @reaches(Frame {
      ..cursor.frame,
      operands: State { ..operands, values: operands.values[..slot - first] },
    })

    invariant @registers.count == max(old @registers.count, @registers.held_count())
    invariant identical(work_of_machine_code(@code), work_of_machine_code(old @code))
    invariant @registers.of_slot.size == cursor.uses_left.size
    invariant every other, register in @registers.of_slot {
      (register is not none)
        == ((other < first or slot <= other < end) and cursor.uses_left[other] > 0)
    }

    is_used = cursor.uses_left[slot] > 0
    @code.push(if is_used { :store(@registers.assign(slot)) } else { :plain(:drop) })
  }
}

fn Registers.get(self, slot: Size) -> Size {
  @of_slot[slot] else panic("a slot that's still needed has no register")
}

// Gives the slot a free register, or a new one if there's none.
fn Registers.assign(edit self, slot: Size) -> Size {
  proved require slot < @of_slot.size and @of_slot[slot] is none
  claim @of_slot == (old @of_slot).with_item_at(slot, some(result))
  claim result < @count and not (old @of_slot).has(some(result))
  claim @held_count() == (old self).held_count() + 1 and @count == max(old @count, @held_count())

  register = @free.pop() else {
    @count = to_size(@count + 1)
    @count - 1
  }

  @of_slot[slot] = register
  register
}

fn Registers.release(edit self, slot: Size) {
  proved require slot < @of_slot.size and @of_slot[slot] is not none
  claim @of_slot == (old @of_slot).with_item_at(slot, none) and @count == old @count

  @free.push(@get(slot))
  @of_slot[slot] = none
}

// The claims are written in terms of these definitions.

// The code has no shuffle but drop, and only the registers below this count.
pub spec fn is_bare<Op: Operation>(code: [MachineInstruction<Op>], register_count: Int) -> Bool {
  every instruction in code {
    match instruction {
      :plain(plain) => plain is :apply(_) | :drop
      :store(register) | :load(register) => register < register_count
    }
  }
}

spec fn Registers.held_count(self) -> Int { @of_slot.count(register => register is not none) }

// The code does the steps that the cursor has passed. A slot has a register exactly when it's been
// defined and will be used again.
spec fn Allocator.is_level_with(self, cursor: Cursor<Op>) -> Bool {
  @reaches(cursor.frame)
    and @registers.of_slot.size == cursor.uses_left.size
    and every slot, register in @registers.of_slot {
      (register is not none) == (slot < cursor.defined_count and cursor.uses_left[slot] > 0)
    }
}

// The code leaves the frame's stack, and each slot that has a register has its value there.
spec fn Allocator.reaches(self, frame: Frame<Op>) -> Bool {
  is_bare(@code, @registers.count)
    and @keeps_only_needed_pairs()
    and run_machine_on(@code, inputs<Op>(frame.input_count)) is some(state)
    and identical(state.stack, frame.stack())
    and every slot, held in @registers.of_slot {
      if held is some(register) {
        slot < frame.slots.size
          and identical(state.registers.get(register), some(frame.slots[slot]))
      }
    }
}

// If a register was last used by a store and the load right after it, it's still held for another
// load.
spec fn Allocator.keeps_only_needed_pairs(self) -> Bool {
  (every register: Size {
    if was_last_used_by_pair(@code, register) { @registers.of_slot.has(some(register)) }
  })
    and every at, instruction in @code {
      if instruction is :store(register) { not was_last_used_by_pair(@code[..at], register) }
    }
}

proof fn held_are_live<Op: Operation>(
  of_slot: [Size?],
  steps: [Step<Op>],
  totals: [Int],
  end: Int,
) {
  require 0 <= end, of_slot.size <= totals.size
  require every slot, register in of_slot {
    (register is not none) == (slot < end and uses_of(steps, slot) < totals[slot])
  }

  decreases of_slot.size
  claim of_slot.count(register => register is not none)
    == live_count(steps, totals, min(end, of_slot.size))

  if of_slot.size > 0 {
    held_are_live(of_slot[..of_slot.size - 1], steps, totals, end)
  }
}
