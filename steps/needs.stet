// Says how many registers flattened trees need. None of this is built.
//
// `totals` says how often each slot is loaded in all, by the steps so far and by those to come.
import ../stacktrees { Operation }
import ./flattening { Step, loads_of, run_steps }

// How many of the slots before `end` will be loaded again after these steps.
pub spec fn waiting_count<Op: Operation>(steps: [Step<Op>], totals: [Int], end: Int) -> Int {
  if not 0 < end <= totals.size { return 0 }
  waiting_count(steps, totals, end - 1) + Int(loads_of(steps, end - 1) < totals[end - 1])
}

// The most slots that are waiting after any of these steps' stores.
pub spec fn most_waiting<Op: Operation>(steps: [Step<Op>], input_count: Int, totals: [Int]) -> Int {
  if steps.size == 0 { return 0 }
  before = most_waiting(steps[..steps.size - 1], input_count, totals)
  if steps[steps.size - 1] is :store and run_steps(steps, input_count) is some(frame) {
    max(before, waiting_count(steps, totals, frame.slots.size))
  } else {
    before
  }
}
