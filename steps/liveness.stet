// Says how many registers flattened trees need, which is the most slots that are ever live. A slot
// is live if it has its value and will be used again. None of this is built.
//
// `totals` says how often each slot is used in all, by the steps so far and by those to come.
import ../meaning {
  Name, begins_with_inputs, enough_registers, most_needed, names_after, names_stay, uses_from,
  uses_in_each, uses_in_one,
}
import ../stacktrees { Expression, Operation, Trees }
import ./flat { Flat, Step, slot_count_of, uses_of }
import ./listing { are_distinct, lists, steps_of_each, steps_of_one, steps_of_statements }

// How many of the slots before `end` are live after these steps.
pub spec fn live_count<Op: Operation>(steps: [Step<Op>], totals: [Int], end: Int) -> Int {
  if not 0 < end <= totals.size { return 0 }
  live_count(steps, totals, end - 1) + Int(uses_of(steps, end - 1) < totals[end - 1])
}

// The most slots that are live after any of these steps' defines.
pub spec fn most_live<Op: Operation>(steps: [Step<Op>], totals: [Int]) -> Int {
  if steps.size == 0 { return 0 }
  before = most_live(steps[..steps.size - 1], totals)
  if steps[steps.size - 1] is not :define(_) { return before }
  max(before, live_count(steps, totals, slot_count_of(steps)))
}

// The totals that these trees' steps will have. Each name has a slot, in order.
pub spec fn totals_of<Op: Operation>(trees: Trees<Op>) -> [Int] {
  names_after(trees.statements, trees.input_count).map(name => uses_from(trees, 0, name))
}

// The count of live slots is the count of registers that callers are told is enough.
pub proof fn most_live_is_enough<Op: Operation>(flat: Flat<Op>, trees: Trees<Op>) {
  require flat.is_sound(), lists(flat, trees)
  claim identical(flat.totals(), totals_of(trees))
  claim most_live(flat.steps, flat.totals()) == enough_registers(trees)

  spec names = names_after(trees.statements, trees.input_count)
  spec steps = steps_of_statements(trees.statements, trees.input_count, names)
  spec rest = trees.results[flat.kept_count..]
  statements_use_their_names(trees, trees.statements.size)
  names_stay(trees.statements, trees.input_count, 0)
  kept_inputs_are_used_once(trees.results, flat.kept_count)
  each_uses_its_names(rest, names)
  prove every slot, name in names { uses_of(flat.steps, slot) == uses_from(trees, 0, name) } by {
    prove (name is :input(number) and 0 <= number < flat.kept_count) == (slot < flat.kept_count)
  }

  // The results define no slot, so the most is reached by the end of the statements.
  only_defines_count(
    steps,
    [Step<Op>.keep(flat.kept_count)] + steps_of_each(rest, names),
    totals_of(trees),
  )
}

// The first `done` statements' steps use each slot as often as those statements use its name. So
// the most slots that are live so far is the most names that are needed.
proof fn statements_use_their_names<Op: Operation>(trees: Trees<Op>, done: Int) {
  spec names = names_after(trees.statements, trees.input_count)

  require 0 <= done <= trees.statements.size, are_distinct(names), names.size <= Size.largest()
  decreases done

  spec steps = steps_of_statements(trees.statements[..done], trees.input_count, names)
  claim every slot, name in names {
    uses_of(steps, slot) == uses_from(trees, 0, name) - uses_from(trees, done, name)
  }

  claim slot_count_of(steps) == names_after(trees.statements[..done], trees.input_count).size
  claim most_live(steps, totals_of(trees)) == most_needed(trees, done)

  if done > 0 {
    spec value = trees.statements[done - 1].value
    statements_use_their_names(trees, done - 1)
    one_uses_its_names(value, names)
    only_defines_count(
      steps_of_statements(trees.statements[..done - 1], trees.input_count, names),
      steps_of_one(value, names),
      totals_of(trees),
    )
  }

  names_stay(trees.statements, trees.input_count, done)
  live_slots_are_needed_names(trees, done, steps, slot_count_of(steps))
}

// The steps are those of the first `done` statements, and have used each slot as often as those
// use its name. So the live slots are the names that the rest will use.
proof fn live_slots_are_needed_names<Op: Operation>(
  trees: Trees<Op>,
  done: Int,
  steps: [Step<Op>],
  end: Int,
) {
  require 0 <= done <= trees.statements.size

  spec names = names_after(trees.statements[..done], trees.input_count)

  require 0 <= end <= names.size
  require every slot, name in names {
    uses_of(steps, slot) == uses_from(trees, 0, name) - uses_from(trees, done, name)
  }

  decreases end

  claim live_count(steps, totals_of(trees), end)
    == names[..end].count(name => uses_from(trees, done, name) > 0)

  names_stay(trees.statements, trees.input_count, done)
  if end > 0 { live_slots_are_needed_names(trees, done, steps, end - 1) }
}

// An expression's steps define no slot, and use each as often as the expression uses its name.
proof fn one_uses_its_names<Op: Operation>(expression: Expression<Op>, names: [Name]) {
  require are_distinct(names), names.size <= Size.largest()

  spec steps = steps_of_one(expression, names)
  claim every step in steps { step is not :define(_) }
  claim every slot, name in names { uses_of(steps, slot) == uses_in_one(expression, name) }

  if expression is :call(_, arguments) { each_uses_its_names(arguments, names) }
}

proof fn each_uses_its_names<Op: Operation>(expressions: [Expression<Op>], names: [Name]) {
  require are_distinct(names), names.size <= Size.largest()

  spec steps = steps_of_each(expressions, names)
  claim every step in steps { step is not :define(_) }
  claim every slot, name in names { uses_of(steps, slot) == uses_in_each(expressions, name) }

  if expressions.size > 0 {
    each_uses_its_names(expressions[..expressions.size - 1], names)
    one_uses_its_names(expressions[expressions.size - 1], names)
  }
}

proof fn kept_inputs_are_used_once<Op: Operation>(results: [Expression<Op>], count: Int) {
  require begins_with_inputs(results, count)
  decreases results.size
  claim every name: Name {
    uses_in_each(results, name)
      == Int(name is :input(number) and 0 <= number < count) + uses_in_each(results[count..], name)
  }

  last = results.size - 1
  if last >= 0 { kept_inputs_are_used_once(results[..last], min(count, last)) }
}

// Steps that define no slot make none live.
proof fn only_defines_count<Op: Operation>(steps: [Step<Op>], more: [Step<Op>], totals: [Int]) {
  require every step in more { step is not :define(_) }
  decreases more.size
  claim most_live(steps + more, totals) == most_live(steps, totals)
  claim slot_count_of(steps + more) == slot_count_of(steps)

  if more.size > 0 { only_defines_count(steps, more[..more.size - 1], totals) }
}
