// Converts programs of a million instructions to trees and back. Each has a shape that could make a
// conversion overflow the stack, or take quadratic time.
import random
import stacktrees { Expression, Machine, MachineInstruction, Trees }
import ./programs { Code, MachineCode, Op, repeated, repeated_with_registers }

const million = 1_000_000

// Each shape takes a second or two at most, and would take minutes in quadratic time.
const time_limit = 30s

// Returns what the work gives, if it keeps to the limit.
fn timed<T: Owned, E>(title: Str, work: fn() -> T fails E) -> T fails E {
  start = Clock.monotonic()
  answer = work()
  elapsed = Clock.monotonic() - start
  Console.print("{title}: {elapsed}")
  if elapsed > time_limit { panic("it took too long") }
  answer
}

fn calls_of(code: Code) -> Int { code.count(instruction => instruction is :apply(_)) }

fn convert(title: Str, code: Code, expected_statements: Int) {
  (trees, again) = timed(title, () => {
    opened = stacktrees.to_trees(code)
    if "{opened}".is_empty() { panic("trees always have a last line") }
    written = stacktrees.to_code(opened)
    (opened, written)
  })

  if trees.statements.size != expected_statements { panic("it has the wrong number of statements") }
  if calls_of(again) != calls_of(code) { panic("it has the wrong number of calls") }
}

// Returns the code for a machine with no shuffle but drop, once that has opened as the same trees.
fn convert_for_machine(title: Str, code: Code, register_count: Size) -> MachineCode {
  timed(title, () => {
    trees = stacktrees.to_trees(code)
    for_machine = stacktrees.to_machine_code(trees, Machine { register_count })
    if stacktrees.machine_code_to_trees(for_machine) != trees { panic("it opens as other trees") }
    for_machine
  })
}

fn print_squares_with_one_register() {
  count = million / 4
  code = repeated([:apply(:read), :dup, :apply(:mul), :apply(:print)], million)
  if stacktrees.to_trees(code).statements.sum(statement => statement.targets.size) != count {
    panic("it has the wrong number of temporaries")
  }

  square: MachineCode = [
    :plain(:apply(:read)),
    :store(0),
    :load(0),
    :load(0),
    :plain(:apply(:mul)),
    :plain(:apply(:print)),
  ]

  expected = repeated_with_registers(square, count * square.size)
  if convert_for_machine("squares", code, 1) != expected { panic("it doesn't print each square") }
}

// All but two of the inputs would be stored and then loaded in reverse, one pair inside another.
fn swap_the_last_of_many_inputs() {
  count = million / 2
  var results = List.filled_by(count, at => Expression<Op>.input(at))
  results.swap(count - 2, count - 1)
  trees = Trees<Op> { input_count: count, statements: [], results }
  code = timed("one swap", () => stacktrees.to_machine_code(trees, Machine { register_count: 2 }))
  if code != [:store(0), :store(1), :load(0), :load(1)] { panic("it isn't just the swap") }

  swapped = Trees<Op> { input_count: 2, statements: [], results: [:input(1), :input(0)] }
  if stacktrees.machine_code_to_trees(code) != swapped { panic("it doesn't open as the swap") }
}

fn copy_the_first_of_many_inputs() {
  code: Code = [:pick(million), :apply(:add)]
  convert("many inputs in place", code, 0)
  if stacktrees.to_code(stacktrees.to_trees(code)) != code { panic("it moves its inputs") }
}

// These numbers differ only in their high bits, which a careless hash would ignore.
fn open_huge_registers() {
  count = million / 2
  stores = List.filled_by(count, at => MachineInstruction<Op>.store(at << 36))
  loads = List.filled_by(count, at => MachineInstruction<Op>.load(at << 36))
  trees = timed("huge registers", () => stacktrees.machine_code_to_trees(stores + loads))
  if trees.results != List.filled_by(count, at => Expression<Op>.input(count - 1 - at)) {
    panic("it doesn't reverse its inputs")
  }
}

fn main() {
  half = million / 2
  convert("nested to the left", repeated([:apply(:one), :apply(:add)], million), 499)
  convert("nested to the right", repeated([:apply(:add)], million), 999)
  convert("doubled again and again", repeated([:dup, :apply(:add)], million), half - 1)
  convert("many names at once", repeated([:apply(:read), :dup], million), half)
  convert("many inputs", [:pick(million)], 0)

  // These reach all over the stack, which makes them the slowest.
  var rng = random.new(1)
  convert("rolls of random depth", List.filled_by(million, _ => :roll(rng.below(million))), 0)

  // The code that `to_code` writes for many names fetches each from the bottom of the stack.
  many_names = stacktrees.to_trees(repeated([:apply(:read), :dup], million))
  convert("code from to_code", stacktrees.to_code(many_names), half)

  // Every read but the last is named, and a sum that's 250,000 deep is split 249 times.
  reversed = repeated([:apply(:read)], half) + repeated([:swap, :apply(:add)], half)
  convert("effects in reverse", reversed, half - 1 + 249)

  print_squares_with_one_register()
  swap_the_last_of_many_inputs()
  copy_the_first_of_many_inputs()
  open_huge_registers()
  _ = convert_for_machine("many registers", repeated([:apply(:read), :dup], million), half)
  _ = convert_for_machine("a trillion to spare", [:roll(million)], million * million)
}
