// Removes shuffles that cancel out, and gives the shallow ones their usual names.
import ../meaning { State, leaves_in_place, run, work_of_code }
import ../stacktrees { Instruction, Operation }

pub fn tidy<Op: Operation>(
  code: [Instruction<Op>],
  input_count: ProofOnly<Size>,
) -> List<Instruction<Op>> {
  claim if run(code, input_count) is not none {
    identical(run(result, input_count), run(code, input_count))
  }

  claim identical(work_of_code(result), work_of_code(code))
  claim every count: Size {
    if leaves_in_place(code, input_count, count) { leaves_in_place(result, input_count, count) }
  }

  var out = List<Instruction<Op>>()

  // `out` ends with this many rolls of this depth.
  var roll_count: Size = 0, roll_depth: Size = 0
  for at, instruction in code {
    invariant roll_count <= roll_depth and ends_with_rolls(out, roll_count, roll_depth)
    invariant identical(work_of_code(out), work_of_code(code[..at]))
    invariant if run(code[..at], input_count) is not none {
      identical(run(out, input_count), run(code[..at], input_count))
    }

    invariant every count: Size {
      if leaves_in_place(code, input_count, count) { leaves_in_place(out, input_count, count) }
    }

    :roll(depth) = instruction else {
      out.push(with_usual_name(instruction))
      roll_count = 0
      continue
    }

    swaps_equal_values = depth == 1 and out.last() is some(:dup)
    if depth == 0 or swaps_equal_values { continue }
    if depth != roll_depth { (roll_count, roll_depth) = (0, depth) }
    if roll_count == depth {
      // This roll would put every value back where it was before the others.
      proof rolls_turn_the_top(out, input_count, roll_count, depth)
      proof rolls_do_no_work(out, roll_count, depth)
      out.truncate(out.size - roll_count)
      roll_count = 0
    } else {
      out.push(with_usual_name(instruction))
      roll_count += 1
    }
  }

  out
}

fn with_usual_name<Op: Operation>(instruction: Instruction<Op>) -> Instruction<Op> {
  match instruction {
    :pick(0) => :dup
    :pick(1) => :over
    :roll(1) => :swap
    :roll(2) => :rot
    else => instruction
  }
}

spec fn ends_with_rolls<Op: Operation>(code: [Instruction<Op>], count: Int, depth: Size) -> Bool {
  0 <= count <= code.size and every at in code.size - count..code.size {
    identical(code[at], with_usual_name<Op>(:roll(depth)))
  }
}

// Each roll moves one more value from the bottom of those that it reaches to their top.
proof fn rolls_turn_the_top<Op: Operation>(
  code: [Instruction<Op>],
  input_count: Int,
  count: Int,
  depth: Size,
) {
  require count <= depth, ends_with_rolls(code, count, depth)
  decreases count
  claim if run(code, input_count) is some(after) and depth < after.values.size {
    run(code[..code.size - count], input_count) is some(before)
      and before.values.size == after.values.size
      and identical(after, turned(before, depth, count))
  }

  if count > 0 {
    rolls_turn_the_top(code[..code.size - 1], input_count, count - 1, depth)
  }
}

proof fn rolls_do_no_work<Op: Operation>(code: [Instruction<Op>], count: Int, depth: Size) {
  require ends_with_rolls(code, count, depth)
  decreases count
  claim identical(work_of_code(code[..code.size - count]), work_of_code(code))

  if count > 0 { rolls_do_no_work(code[..code.size - 1], count - 1, depth) }
}

spec fn turned<Op: Operation>(state: State<Op>, depth: Int, count: Int) -> State<Op> {
  require 0 <= count <= depth < state.values.size

  first = state.values.size - 1 - depth
  State {
    ..state,
    values: state.values[..first]
      + state.values[first + count..]
      + state.values[first..first + count],
  }
}
