// Says how many registers flattened trees need, which is the most slots that are ever live. A slot
// is live if it has its value and will be used again. None of this is built.
//
// `totals` says how often each slot is used in all, by the steps so far and by those to come.
import ../meaning { names_after, uses_from }
import ../stacktrees { Operation, Trees }
import ./flat { Step, run_steps, uses_of }

// How many of the slots before `end` are live after these steps.
pub spec fn live_count<Op: Operation>(steps: [Step<Op>], totals: [Int], end: Int) -> Int {
  if not 0 < end <= totals.size { return 0 }
  live_count(steps, totals, end - 1) + Int(uses_of(steps, end - 1) < totals[end - 1])
}

// The most slots that are live after any of these steps' defines.
pub spec fn most_live<Op: Operation>(steps: [Step<Op>], input_count: Int, totals: [Int]) -> Int {
  if steps.size == 0 { return 0 }
  before = most_live(steps[..steps.size - 1], input_count, totals)
  if steps[steps.size - 1] is :define(_) and run_steps(steps, input_count) is some(frame) {
    max(before, live_count(steps, totals, frame.slots.size))
  } else {
    before
  }
}

// The totals that these trees' steps will have. Each name has a slot, in order.
pub spec fn totals_of<Op: Operation>(trees: Trees<Op>) -> [Int] {
  names_after(trees.statements, trees.input_count).map(name => uses_from(trees, 0, name))
}

// The steps are those of the first `done` statements, and have used each slot as often as those
// use its name. So the live slots are the names that the rest will use.
pub proof fn live_slots_are_needed_names<Op: Operation>(
  trees: Trees<Op>,
  done: Int,
  steps: [Step<Op>],
  end: Int,
) {
  require 0 <= done <= trees.statements.size

  spec names = names_after(trees.statements[..done], trees.input_count)

  require 0 <= end <= names.size
  require every slot, name in names {
    uses_of(steps, slot) == uses_from(trees, 0, name) - uses_from(trees, done, name)
  }

  decreases end

  claim live_count(steps, totals_of(trees), end)
    == names[..end].count(name => uses_from(trees, done, name) > 0)

  names_stay(trees.statements, trees.input_count, done)
  if end > 0 { live_slots_are_needed_names(trees, done, steps, end - 1) }
}

// Later statements only add names.
proof fn names_stay<Op: Operation>(
  statements: [stacktrees.Statement<Op>],
  input_count: Int,
  done: Int,
) {
  require 0 <= done <= statements.size
  decreases statements.size

  spec early = names_after(statements[..done], input_count)
  spec all = names_after(statements, input_count)
  claim early.size <= all.size and identical(all[..early.size], early)

  if done < statements.size {
    names_stay(statements[..statements.size - 1], input_count, done)
  }
}
