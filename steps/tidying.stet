// Removes shuffles that cancel out, and gives the shallow ones their usual names.
import ../stacktrees { Instruction, Operation }

pub fn tidy<Op: Operation>(code: [Instruction<Op>]) -> List<Instruction<Op>> {
  var out = List<Instruction<Op>>()

  // `out` ends with this many rolls of this depth.
  var roll_count: Size = 0, roll_depth: Size = 0
  for instruction in code {
    :roll(depth) = instruction else {
      out.push(with_usual_name(instruction))
      roll_count = 0
      continue
    }

    swaps_equal_values = depth == 1 and out.last() is some(:dup)
    if depth == 0 or swaps_equal_values { continue }
    if depth != roll_depth { (roll_count, roll_depth) = (0, depth) }
    if roll_count == depth {
      // This roll would put every value back where it was before the others.
      out.truncate(out.size - roll_count)
      roll_count = 0
    } else {
      out.push(with_usual_name(instruction))
      roll_count += 1
    }
  }

  out
}

fn with_usual_name<Op: Operation>(instruction: Instruction<Op>) -> Instruction<Op> {
  match instruction {
    :pick(0) => :dup
    :pick(1) => :over
    :roll(1) => :swap
    :roll(2) => :rot
    else => instruction
  }
}
