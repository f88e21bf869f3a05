// Turns flattened trees into code that keeps its slots in registers, and has no shuffle but drop. A
// slot has a register from its store until its last load, so one that's never loaded gets none.
import ../stacktrees { MachineInstruction, Operation }
import ./flattening { Flat }
import ./sizes { to_size }

// The code uses the registers below `register_count`.
pub data Allocation<Op: Operation> { code: List<MachineInstruction<Op>>, register_count: Size }

type Allocator<Op: Operation> {
  code: List<MachineInstruction<Op>> = [],
  loads_left: List<Size>,
  registers: List<Size?>,    // The register that each slot has now.
  free: List<Size> = [],     // Those that have been used, and that no slot has now.
  register_count: Size = 0,  // How many have been used.
  stored_count: Size = 0,    // How many slots have been given their values.
  operand_count: Size,
}

pub fn allocation_of<Op: Operation>(flat: Flat<Op>) -> Allocation<Op> {
  var allocator = Allocator<Op> {
    loads_left: flat.loads,
    registers: List.filled(flat.loads.size, none),
    operand_count: flat.input_count,
  }

  for step in flat.steps {
    match step {
      :load(slot) => allocator.load(slot)
      :apply(op) => allocator.apply(op)
      :store => allocator.store()
    }
  }

  Allocation { code: take allocator.code, register_count: allocator.register_count }
}

fn Allocator.load(edit self, slot: Size) {
  register = @registers[slot] else panic("a slot that's still needed has no register")
  @code.push(:load(register))
  @operand_count = to_size(@operand_count + 1)
  @loads_left[slot] -= 1
  if @loads_left[slot] == 0 {
    @registers[slot] = none
    @free.push(register)
  }
}

fn Allocator.apply(edit self, op: Op) {
  @code.push(:plain(:apply(op)))
  @operand_count = to_size(@operand_count - op.signature().takes + op.signature().gives)
}

// The last operand is on top, so the new slots are filled from last to first.
fn Allocator.store(edit self) {
  first = @stored_count
  @stored_count += @operand_count
  @operand_count = 0
  for slot in reverse first..@stored_count {
    if @loads_left[slot] == 0 {
      @code.push(:plain(:drop))
    } else {
      register = @take_register()
      @registers[slot] = register
      @code.push(:store(register))
    }
  }
}

fn Allocator.take_register(edit self) -> Size {
  if @free.pop() is some(register) { return register }
  @register_count = to_size(@register_count + 1)
  @register_count - 1
}
