// A stack that can give up a value from any depth quickly. A list would have to move all the values
// above it, and the code from `to_code` may do that for every name.
import ./slots { Positions, held, held_after_push, held_after_removal, held_at }

// Values start in `top`, and most code never needs more. To remove a deep one, they're all settled
// in `slots`, where they never move again, and `positions` knows which of those are still there.
pub type Stack<T: Plain> { slots: List<T>, positions: Positions, settled_count: Size, top: List<T> }
  claim @slots.size == @positions.is_removed.size
    and @settled_count == held(@slots, @positions.is_removed, @slots.size).size

// Moving up to this many values is about as quick as finding a slot.
const most_to_move = 64

// The values that are on the stack, with its top last.
pub spec fn Stack.values(self) -> [T] { held(@slots, @positions.is_removed, @slots.size) + @top }

pub fn Stack.new(take values: List<T>) -> Stack<T> {
  claim identical(result.values(), old values)

  Stack { slots: [], positions: Positions.new(0), settled_count: 0, top: values }
}

pub fn Stack.size(self) -> Size {
  claim result == @values().size

  @settled_count + @top.size
}

pub fn Stack.push(edit self, value: T) {
  claim identical(@values(), (old self).values() + [value])

  @top.push(value)
}

pub fn Stack.append(edit self, take values: List<T>) {
  claim identical(@values(), (old self).values() + old values)

  @top.append(values)
}

// Returns the value that has `depth` values above it.
pub fn Stack.get(self, depth: Size) -> T {
  proved require depth < @values().size
  claim identical(result, @values()[@values().size - 1 - depth])

  if depth < @top.size { return @top[@top.size - 1 - depth] }
  slot = @positions.slot_at(@size() - 1 - depth)
  proof held_at(@slots, @positions.is_removed, @slots.size, slot)
  @slots[slot]
}

// Removes that value, and returns it.
pub fn Stack.remove(edit self, depth: Size) -> T {
  proved require depth < @values().size
  spec position = (old self).values().size - 1 - depth
  claim identical(result, (old self).values()[position])
  claim identical(@values(), (old self).values().without(position))

  if depth < @top.size and depth <= most_to_move { return @top.remove(@top.size - 1 - depth) }
  @settle()
  slot = @positions.slot_at(@settled_count - 1 - depth)
  proof held_at(@slots, @positions.is_removed, @slots.size, slot)
  proof held_after_removal(@slots, @positions.is_removed, @slots.size, slot)
  @positions.remove(slot)
  @settled_count -= 1
  @slots[slot]
}

// Removes the top `count` values, and returns them with the top one last.
pub fn Stack.pop_many(edit self, count: Size) -> List<T> {
  proved require count <= @values().size
  spec first = (old self).values().size - count
  claim identical(result, (old self).values()[first..])
  claim identical(@values(), (old self).values()[..first])

  if count <= @top.size { return @top.split_off(@top.size - count) }
  var popped = List<T>()
  for done in 0..count {
    invariant identical(popped, (old self).values()[first..first + done])
    invariant identical(
      @values(),
      (old self).values()[..first] + (old self).values()[first + done..],
    )

    popped.push(@remove(count - 1 - done))
  }

  popped
}

fn Stack.settle(edit self) {
  claim identical(@values(), (old self).values()) and @top.is_empty()

  for value in @top {
    proof held_after_push(@slots, @positions.is_removed, @slots.size, value)
    @slots.push(value)
    @positions.add_slot()
  }

  @settled_count += @top.size
  @top.clear()
}
