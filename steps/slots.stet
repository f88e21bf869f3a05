// Finds where a slot is on the stack, as the slots below it are taken out. Scanning the stack for
// it would take quadratic time on code that keeps many values there.

// This is a Fenwick tree. Item i counts the removed slots from `i & (i + 1)` to i.
pub type Positions { removed: List<Int> }

pub fn Positions.new(slot_count: Size) -> Positions {
  Positions { removed: List.filled(slot_count, 0) }
}

// Returns how many of the slots before this one are still there.
pub fn Positions.of_slot(self, slot: Size) -> Int {
  var position: Int = slot, end = slot
  while end > 0 {
    position -= @removed[end - 1]
    end = end & (end - 1)
  }

  position
}

pub fn Positions.remove(edit self, slot: Size) {
  var at: Int = slot
  while at < @removed.size {
    @removed[at] += 1
    at = at | (at + 1)
  }
}
