// Gives `to_machine_code` drawn trees and machines, against slow and plain versions of the rules.
import stacktrees {
  Expression, InvalidTrees, Machine, MachineInstruction, TooFewRegisters, Trees,
  machine_code_to_trees, to_code, to_machine_code, to_trees,
}
import ./helpers/conversions { refusal_of }
import ./helpers/drawn_code { Few, Shallow, Sketch, code_of }
import ./helpers/drawn_trees { Move, Slip, slipped, written }
import ./helpers/interpreter { evaluate, run_with_registers, sample_inputs }
import ./helpers/register_model { long_code_of, struck_out }
import ./helpers/words { Word }

data Shuffles { named: [Bool; 4], deepest_pick: Few?, deepest_roll: Few? }

fn Shuffles.with_registers(self, register_count: Size) -> Machine {
  Machine {
    has_dup: @named[0],
    has_over: @named[1],
    has_swap: @named[2],
    has_rot: @named[3],
    deepest_pick: @deepest_pick.map(depth => Size(depth)),
    deepest_roll: @deepest_roll.map(depth => Size(depth)),
    register_count,
  }
}

// Lists all that a machine has, apart from operations, as it's printed.
fn spellings(machine: Machine) -> Set<Text> {
  var words = Set<Text>()
  words.add("drop")
  if machine.has_dup { words.add("dup") }
  if machine.has_over { words.add("over") }
  if machine.has_swap { words.add("swap") }
  if machine.has_rot { words.add("rot") }
  for depth in 0..=(machine.deepest_pick else -1) { words.add("pick({depth})") }
  for depth in 0..=(machine.deepest_roll else -1) { words.add("roll({depth})") }
  for register in 0..machine.register_count {
    words.extend(["store({register})", "load({register})"])
  }

  words
}

fn can_run(machine: Machine, code: [MachineInstruction<Word>]) -> Bool {
  words = spellings(machine)
  code.all(instruction => instruction is :plain(:apply(_)) or words.has("{instruction}"))
}

// The inputs and temporaries that the first few statements leave for the rest to use.
fn still_needed(trees: Trees<Word>, done: Int) -> List<Expression<Word>> {
  var names = List.filled_by(trees.input_count, number => Expression<Word>.input(number))
  for statement in trees.statements[..done] {
    for number in statement.targets.filter_map(target => target) { names.push(:temporary(number)) }
  }

  rest = trees.statements[done..].map(statement => statement.value) + trees.results
  names.filter(name => rest.any(expression => mentions(expression, name)))
}

fn mentions(expression: Expression<Word>, name: Expression<Word>) -> Bool {
  :call(_, arguments) = expression else return expression == name
  arguments.any(argument => mentions(argument, name))
}

fn check(trees: Trees<Word>, shuffles: Shuffles) {
  var enough: Size = 0, used = Set<Text>()
  for done in 0..=trees.statements.size {
    names = still_needed(trees, done)
    enough = max(enough, names.size)
    used.extend(names.map(name => "{name}"))
  }

  stack = sample_inputs(2 + trees.input_count)
  expected = evaluate(trees, stack[2..])
  plain = to_code(trees).map(instruction => MachineInstruction.plain(instruction))
  short = struck_out(long_code_of(trees))
  for register_count in 0..=enough + 1 {
    machine = shuffles.with_registers(register_count)
    code = to_machine_code(trees, machine) catch TooFewRegisters(refusal) {
      expect register_count < enough and refusal.enough == enough
      expect not can_run(machine, plain) and not can_run(machine, short)
      continue
    }

    expect can_run(machine, code)
    expect code == if can_run(machine, plain) { plain } else { short }
    expect code.count(instruction => instruction is :store(_)) <= used.size

    // This run fails if a register is loaded before it's stored to.
    actual = run_with_registers(code, stack)
    expect actual.stack == stack[..2] + expected.stack
    expect actual.effects == expected.effects and actual.computed == expected.computed
  }
}

test "hand-built trees get right code, or are told what's enough" (
  input_count: Few,
  moves: List<Move>,
  shuffles: Shuffles,
) {
  check(written(input_count, moves), shuffles)
}

test "so do the trees of any code" (
  sketches: List<Sketch>,
  max_nesting: Shallow,
  shuffles: Shuffles,
) {
  check(to_trees(code_of(sketches), max_nesting), shuffles)
}

test "edited trees are refused for the reason that to_code gives" (
  input_count: Few,
  moves: List<Move>,
  slip: Slip,
  shuffles: Shuffles,
  register_count: Few,
) {
  trees = slipped(written(input_count, moves), slip)
  expected = refusal_of(trees) else return check(trees, shuffles)
  expect to_machine_code(trees, shuffles.with_registers(register_count)) fails InvalidTrees(actual)
    and actual == expected
}

test "a machine's code opens as trees that do the same" (sketches: List<Sketch>) {
  trees = to_trees(code_of(sketches))
  again = machine_code_to_trees(to_machine_code(trees, Machine { register_count: Size.largest() }))
  inputs = sample_inputs(trees.input_count)
  spare_count = trees.input_count - again.input_count
  expected = evaluate(trees, inputs)
  actual = evaluate(again, inputs[spare_count..])
  expect inputs[..spare_count] + actual.stack == expected.stack
  expect actual.effects == expected.effects and actual.computed.size == expected.computed.size
}
