// Turns flattened trees into stack code. The slots are kept on the stack, in order, below the
// operands. A load copies its slot to the top, except for the last one, which moves it there.
import ../stacktrees { Instruction, Operation }
import ./flattening { Flat }
import ./slots { Positions }

type Emitter<Op: Operation> {
  code: List<Instruction<Op>> = [],
  loads_left: List<Size>,
  positions: Positions,
  stored_count: Size = 0,  // How many slots have been given their values.
  held_count: Size = 0,    // How many of those are still on the stack.
  operand_count: Size,
}

pub fn code_of<Op: Operation>(flat: Flat<Op>) -> List<Instruction<Op>> {
  var emitter = Emitter<Op> {
    loads_left: flat.loads,
    positions: Positions.new(flat.loads.size),
    operand_count: flat.input_count,
  }

  for step in flat.steps {
    match step {
      :load(slot) => emitter.load(slot)
      :apply(op) => emitter.apply(op)
      :store => emitter.store()
    }
  }

  take emitter.code
}

fn Emitter.load(edit self, slot: Size) {
  @loads_left[slot] -= 1
  if @loads_left[slot] > 0 { @code.push(:pick(@depth_of(slot))) } else { @move_to_top(slot) }
  @operand_count += 1
}

fn Emitter.apply(edit self, op: Op) {
  @code.push(:apply(op))
  @operand_count += op.signature().gives - op.signature().takes
}

// The operands are already where their slots belong, but those that nothing loads have to go.
fn Emitter.store(edit self) {
  first = @stored_count
  @stored_count += @operand_count
  @held_count += @operand_count
  @operand_count = 0
  for slot in reverse first..@stored_count {
    if @loads_left[slot] > 0 { continue }
    @move_to_top(slot)
    @code.push(:drop)
  }
}

fn Emitter.move_to_top(edit self, slot: Size) {
  @code.push(:roll(@depth_of(slot)))
  @positions.remove(slot)
  @held_count -= 1
}

fn Emitter.depth_of(self, slot: Size) -> Size {
  @held_count + @operand_count - 1 - @positions.of_slot(slot)
}
