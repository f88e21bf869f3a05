// Finds where a slot is on the stack, as the slots below it are taken out. Scanning the stack for
// it would take quadratic time on code that keeps many values there.

// `counts` is a Fenwick tree. Item i counts the removed slots from `i & (i + 1)` to i.
pub type Positions { counts: List<Int>, pub readonly is_removed: ProofOnly<List<Bool>> }
  claim @counts.size == @is_removed.size
  claim every at, count in @counts {
    count == removed_before(@is_removed, at + 1) - removed_before(@is_removed, first_counted(at))
  }

pub fn Positions.new(slot_count: Size) -> Positions {
  claim result.is_removed.size == slot_count and not result.is_removed.has(true)

  Positions {
    counts: List.filled(slot_count, 0),
    is_removed: proof_only(range_list(0, slot_count).map(_ => false)),
  }
}

// Returns how many of the slots before this one are still there.
pub fn Positions.of_slot(self, slot: Size) -> Int {
  require slot <= @counts.size
  claim result == slot - removed_before(@is_removed, slot)

  var position: Int = slot, end = slot
  while end > 0 {
    invariant end <= slot
      and position - removed_before(@is_removed, end) == slot - removed_before(@is_removed, slot)
    decreases end

    position -= @counts[end - 1]
    end = end & (end - 1)
  }

  position
}

pub fn Positions.remove(edit self, slot: Size) {
  proved require slot < @is_removed.size and not @is_removed[slot]
  claim @is_removed == (old @is_removed).with_item_at(slot, true)

  var at: Int = slot
  while at < @counts.size {
    invariant 0 <= at < 1 << 58 and is_counted(slot, at) and @counts.size == old @counts.size
    invariant every i, count in @counts {
      count == (old @counts)[i] + if i < at and is_counted(slot, i) { 1 } else { 0 }
    }

    decreases @counts.size - at

    proof next_to_count(slot, at)
    @counts[at] += 1
    at = at | (at + 1)
  }

  @is_removed = proof_only(@is_removed.with_item_at(slot, true))
}

pub spec fn removed_before(is_removed: [Bool], end: Int) -> Int {
  require end <= is_removed.size

  if end <= 0 {
    0
  } else {
    removed_before(is_removed, end - 1) + if is_removed[end - 1] { 1 } else { 0 }
  }
}

spec fn first_counted(at: Int) -> Int { at & (at + 1) }

spec fn is_counted(slot: Int, at: Int) -> Bool { first_counted(at) <= slot <= at }

// After an item that counts a slot, the next one that does is at `at | (at + 1)`.
proof fn next_to_count(slot: Int, at: Int) {
  require 0 <= slot <= at < 1 << 57, is_counted(slot, at)

  spec next = at | (at + 1)
  claim at < next < 1 << 58 and is_counted(slot, next) by bits
  claim every i in at + 1..next { not is_counted(slot, i) } by bits
}
