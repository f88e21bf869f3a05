// Holds the one panic that the steps are allowed, which takes far more values than fit in memory.

// A negative count would be a bug, so it isn't let off: each caller has to rule that out.
pub inline fn to_size(count: Int) -> Size {
  if count > Size.largest() { too_many_values() }
  Size(count)
}

pub fn too_many_values() -> never { panic("there are too many values to count") }
