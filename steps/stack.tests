// A depth or a count is taken modulo what the stack allows.
type Change = push(u8) | get(u8) | remove(u8) | pop_many(u8)

test "a stack matches a list, at depths that are moved and depths that are settled" (
  start: u8,
  changes: List<Change>,
) {
  var model = List.filled_by(start, at => Int(at)), stack = Stack.new(model), next = Int(start)
  for change in changes {
    match change {
      :push(count) => for _ in 0..count {
        stack.push(next)
        model.push(next)
        next += 1
      }
      :get(number) => if not model.is_empty() {
        depth = Int(number) % model.size
        expect stack.get(depth) == model[model.size - 1 - depth]
      }
      :remove(number) => if not model.is_empty() {
        depth = Int(number) % model.size
        expect stack.remove(depth) == model.remove(model.size - 1 - depth)
      }
      :pop_many(number) => {
        count = Int(number) % (model.size + 1)
        expect stack.pop_many(count) == model.split_off(model.size - count)
      }
    }
  }

  expect stack.pop_many(stack.size()) == model
}
