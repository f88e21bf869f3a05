// Checks that time keeps in step with size, whatever a program's shape. Each program repeats a few
// instructions, and is timed against a plain sum of the same length, so the machine's speed cancels
// out.
import random
import stacktrees { Machine, MachineInstruction }
import ./programs { Code, MachineCode, repeated, repeated_with_registers }

const trillion = 1_000_000_000_000

const length = 100_000

// Healthy shapes take a few times as long as the sum, and quadratic ones up to 200 times.
const most_slowdown = 15

const alphabet: Code = [
  :apply(:one),
  :apply(:add),
  :apply(:divmod),
  :apply(:read),
  :apply(:print),
  :drop,
  :dup,
  :swap,
  :pick(length),
  :roll(length / 2),
  :roll(length),
]

// Counts the code's inputs and values, converts it to trees and back, and then opens and prints the
// package's own code.
fn time_of(pattern: Code) -> Duration {
  code = repeated(pattern, length)
  start = Clock.monotonic()
  if stacktrees.values_held(code) < stacktrees.inputs_needed(code) { panic("inputs are held too") }
  trees = stacktrees.to_trees(code)
  again = stacktrees.to_trees(stacktrees.to_code(trees))
  if "{again}".is_empty() { panic("trees always have a last line") }
  Clock.monotonic() - start
}

// The same, for code with registers, and a machine that has no shuffle but drop.
fn machine_time_of(pattern: MachineCode) -> Duration {
  var code: MachineCode = [:store(trillion)]
  code.append(repeated_with_registers(pattern, length))
  start = Clock.monotonic()
  if stacktrees.machine_values_held(code) < stacktrees.machine_inputs_needed(code) {
    panic("inputs are held too")
  }

  trees = stacktrees.machine_code_to_trees(code)
  again = stacktrees.machine_code_to_trees(stacktrees.to_machine_code(trees, Machine {
    register_count: trillion,
  }))

  if "{again}".is_empty() { panic("trees always have a last line") }
  Clock.monotonic() - start
}

fn check(pattern: Code) { check_time("{pattern}", () => time_of(pattern)) }

// A busy machine can slow any one run, so a pattern has a few tries.
fn check_time<E>(pattern: Str, time: fn() -> Duration fails E) {
  for _ in 0..3 {
    if time() <= time_of([:apply(:one), :apply(:add)]) * most_slowdown { return }
  }

  Console.print("the pattern is {pattern}")
  panic("a pattern takes too long to convert")
}

fn main() {
  for first in alphabet {
    for second in alphabet { check([first, second]) }
  }

  var rng = random.new(1)
  for _ in 0..30 {
    check(List.filled_by(3 + rng.below(4), _ => alphabet[rng.below(alphabet.size)]))
  }

  var with_registers = alphabet.map(instruction => MachineInstruction.plain(instruction))
  with_registers.extend([:store(trillion), :load(trillion), :store(trillion), :load(trillion)])
  for _ in 0..50 {
    pattern = List.filled_by(2 + rng.below(5), _ => with_registers[rng.below(with_registers.size)])
    check_time("{pattern}", () => machine_time_of(pattern))
  }
}
