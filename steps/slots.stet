// Finds where a slot is on the stack, as the slots below it are taken out. Scanning the stack for
// it would take quadratic time on code that keeps many values there.

// `counts` is a Fenwick tree. Item i counts the removed slots from `i & (i + 1)` to i.
pub type Positions { counts: List<Int>, pub readonly is_removed: ProofOnly<List<Bool>> }
  claim @counts.size == @is_removed.size
  claim every at, count in @counts {
    count == removed_before(@is_removed, at + 1) - removed_before(@is_removed, first_counted(at))
  }

pub fn Positions.new(slot_count: Size) -> Positions {
  claim result.is_removed.size == slot_count and not result.is_removed.has(true)

  Positions {
    counts: List.filled(slot_count, 0),
    is_removed: proof_only(range_list(0, slot_count).map(_ => false)),
  }
}

// Returns how many of the slots before this one are still there.
pub fn Positions.of_slot(self, slot: Size) -> Int {
  require slot <= @counts.size
  claim result == slot - removed_before(@is_removed, slot)

  var position: Int = slot, end = slot
  while end > 0 {
    invariant end <= slot
      and position - removed_before(@is_removed, end) == slot - removed_before(@is_removed, slot)
    decreases end

    position -= @counts[end - 1]
    end = end & (end - 1)
  }

  position
}

// Returns the slot that's still there and has this many such slots before it.
pub fn Positions.slot_at(self, position: Size) -> Size {
  proved require position < @is_removed.size - removed_before(@is_removed, @is_removed.size)
  claim result < @is_removed.size and not @is_removed[result]
  claim result - removed_before(@is_removed, result) == position

  var width = 1
  while width <= @counts.size {
    // The width is always a power of two.
    invariant 1 <= width <= 1 << 57 and (width & (width - 1)) == 0
    decreases 2 * @counts.size - width

    width *= 2
  }

  // The slot is one of the `width` from `first` on, and one item counts the first half of those.
  var first: Size = 0, first_position = 0
  while width > 1 {
    // The width is a power of two, and `first` is a multiple of it.
    invariant 1 <= width <= 1 << 57 and (width & (width - 1)) == 0 and (first & (width - 1)) == 0
    invariant first_position == first - removed_before(@is_removed, first) <= position
    invariant first + width > @counts.size
      or position < first + width - removed_before(@is_removed, first + width)
    decreases width

    proof halves(first, width)
    width /= 2
    if first + width > @counts.size { continue }
    middle_position = first_position + width - @counts[first + width - 1]
    if middle_position <= position { (first, first_position) = (first + width, middle_position) }
  }

  first
}

pub fn Positions.add_slot(edit self) {
  claim @is_removed == old @is_removed + [false]

  slot = @counts.size
  first = slot & (slot + 1)
  removed = slot - first - (@of_slot(slot) - @of_slot(first))
  @counts.push(removed)
  @is_removed = proof_only(@is_removed + [false])
}

pub fn Positions.remove(edit self, slot: Size) {
  proved require slot < @is_removed.size and not @is_removed[slot]
  claim @is_removed == (old @is_removed).with_item_at(slot, true)

  var at: Int = slot
  while at < @counts.size {
    invariant 0 <= at < 1 << 58 and is_counted(slot, at) and @counts.size == old @counts.size
    invariant every i, count in @counts {
      count == (old @counts)[i] + if i < at and is_counted(slot, i) { 1 } else { 0 }
    }

    decreases @counts.size - at

    proof next_to_count(slot, at)
    @counts[at] += 1
    at = at | (at + 1)
  }

  @is_removed = proof_only(@is_removed.with_item_at(slot, true))
}

pub spec fn removed_before(is_removed: [Bool], end: Int) -> Int {
  require end <= is_removed.size

  if end <= 0 {
    0
  } else {
    removed_before(is_removed, end - 1) + if is_removed[end - 1] { 1 } else { 0 }
  }
}

// The values before `end` that haven't been removed.
pub spec fn held<T: Exact>(values: [T], is_removed: [Bool], end: Int) -> [T] {
  require 0 <= end <= values.size, end <= is_removed.size
  claim result.size == end - removed_before(is_removed, end)

  if end == 0 { return [] }
  before = held(values, is_removed, end - 1)
  if is_removed[end - 1] { before } else { before + [values[end - 1]] }
}

pub proof fn held_at<T: Exact>(values: [T], is_removed: [Bool], end: Int, slot: Int) {
  require 0 <= slot < end <= values.size, end <= is_removed.size, not is_removed[slot]
  claim identical(
    held(values, is_removed, end).get(slot - removed_before(is_removed, slot)),
    some(values[slot]),
  )
}

pub proof fn held_after_removal<T: Exact>(values: [T], is_removed: [Bool], end: Int, slot: Int) {
  require 0 <= slot < is_removed.size,
    0 <= end <= values.size,
    end <= is_removed.size,
    not is_removed[slot]
  decreases end

  spec before = held(values, is_removed, end)
  spec position = slot - removed_before(is_removed, slot)
  claim if slot < end { 0 <= position < before.size }
  claim identical(
    held(values, is_removed.with_item_at(slot, true), end),
    if slot < end { before.without(position) } else { before },
  )

  if end > 0 { held_after_removal(values, is_removed, end - 1, slot) }
}

pub proof fn held_after_adding<T: Exact>(values: [T], added: [T], is_removed: [Bool], count: Int) {
  require 0 <= count <= added.size, values.size + count <= is_removed.size
  require every slot in values.size..values.size + count { not is_removed[slot] }
  decreases count
  claim identical(
    held(values + added, is_removed, values.size + count),
    held(values, is_removed, values.size) + added[..count],
  )

  if count > 0 { held_after_adding(values, added, is_removed, count - 1) }
}

pub proof fn held_after_push<T: Exact>(values: [T], is_removed: [Bool], end: Int, value: T) {
  require 0 <= end <= values.size == is_removed.size
  decreases end
  claim identical(held(values + [value], is_removed + [false], end), held(values, is_removed, end))

  if end > 0 { held_after_push(values, is_removed, end - 1, value) }
}

// If none of the first `count` slots is removed, each later one has at least that many below it.
pub proof fn first_stay(is_removed: [Bool], end: Int, count: Int) {
  require 0 <= count <= end <= is_removed.size, every slot in 0..count { not is_removed[slot] }
  decreases end
  claim end - removed_before(is_removed, end) >= count

  if end > 0 { first_stay(is_removed, end - 1, min(count, end - 1)) }
}

pub proof fn only_first_held<T: Exact>(values: [T], is_removed: [Bool], end: Int, count: Int) {
  require 0 <= count <= end <= values.size, end <= is_removed.size
  require every slot in 0..end { is_removed[slot] == (slot >= count) }
  decreases end
  claim identical(held(values, is_removed, end), values[..count])

  if end > 0 {
    only_first_held(values, is_removed, end - 1, min(count, end - 1))
  }
}

spec fn first_counted(at: Int) -> Int { at & (at + 1) }

spec fn is_counted(slot: Int, at: Int) -> Bool { first_counted(at) <= slot <= at }

// After an item that counts a slot, the next one that does is at `at | (at + 1)`.
proof fn next_to_count(slot: Int, at: Int) {
  require 0 <= slot <= at < 1 << 57, is_counted(slot, at)

  spec next = at | (at + 1)
  claim at < next < 1 << 58 and is_counted(slot, next) by bits
  claim every i in at + 1..next { not is_counted(slot, i) } by bits
}

// An aligned run of slots, whose width is a power of two, splits into two more such runs.
proof fn halves(first: Int, width: Int) {
  require 0 <= first < 1 << 57, 2 <= width <= 1 << 57
  require (width & (width - 1)) == 0, (first & (width - 1)) == 0

  spec half = width / 2
  claim half + half == width and (half & (half - 1)) == 0 by bits
  claim (first & (half - 1)) == 0 and ((first + half) & (half - 1)) == 0 by bits
  claim first_counted(first + half - 1) == first by bits
}
