import stacktrees {
  InvalidTrees, Machine, Statement, TooFewRegisters, Trees, machine_code_to_trees, to_machine_code,
}
import ./helpers/conversions { bare, code_for, on_stack }
import ./helpers/words { Word, call, parse_with_registers }

const trillion = 1_000_000_000_000

test "a subtraction in reverse takes a swap, or two registers" {
  expect code_for("swap sub", Machine { has_swap: true }) == parse_with_registers("swap sub")
  expect code_for("swap sub", bare(2)) == parse_with_registers("store:0 store:1 load:0 load:1 sub")
  expect on_stack("3 10", code_for("swap sub", bare(2))) == "return sub(10, 3)"
  expect code_for("swap sub", bare(1)) fails TooFewRegisters { enough: 2 }
  expect "{TooFewRegisters { enough: 2 }}"
    == "the machine has too few registers, and 2 would be enough"
}

test "a hypotenuse comes back without over or rot, and opens as it was" {
  machine = Machine { has_dup: true, has_swap: true, register_count: 2 }
  code = code_for("dup mul swap dup mul add sqrt", machine)
  expect code.all(instruction => instruction is not :plain(:over | :rot | :pick(_) | :roll(_)))
  expect on_stack("99 3 4", code)
    == "t0 = 3; t1 = 4; return 99, sqrt(add(mul(t1, t1), mul(t0, t0)))"
  expect "{machine_code_to_trees(code)}" == "return sqrt(add(mul(in1, in1), mul(in0, in0)))"
}

test "a roll that's too deep takes a register for each value" {
  expect code_for("roll:3", Machine { deepest_roll: 3 }) == parse_with_registers("roll:3")
  expect code_for("roll:3", Machine { deepest_roll: 2 }) fails TooFewRegisters { enough: 4 }

  code = code_for("roll:3", Machine { deepest_roll: 2, register_count: trillion })
  expect on_stack("1 2 3 4", code) == "return 2, 3, 4, 1"
}

test "a shuffle counts only as it's spelled" {
  deep = Machine { deepest_pick: 9, deepest_roll: 9 }
  expect code_for(each("dup", "over add", "swap", "rot"), deep) fails TooFewRegisters { .. }

  named = Machine { has_dup: true, has_over: true, has_swap: true, has_rot: true }
  expect code_for("roll:3", named) fails TooFewRegisters { enough: 4 }
}

test "one register serves one temporary after another" {
  expect code_for("read dup mul print ".repeat(3), bare(1))
    == parse_with_registers("read store:0 load:0 load:0 mul print ".repeat(3))
}

test "a value that's never used takes no register" {
  trees = Trees<Word> {
    input_count: 3,
    statements: [Statement { targets: [0, none], value: call("divmod", [:input(0), :input(2)]) }],
    results: [call("add", [:temporary(0), :temporary(0)])],
  }

  expect on_stack("17 0 5", to_machine_code(trees, bare(2)))
    == "t0, _ = divmod(17, 5); return add(t0, t0)"
  expect to_machine_code(trees, bare(1))
    == parse_with_registers("store:0 drop load:0 divmod drop store:0 load:0 load:0 add")
  expect to_machine_code(trees, bare(0)) fails TooFewRegisters { enough: 2 }
}

test "invalid trees are refused as such, whatever the machine" {
  trees = Trees<Word> { input_count: 0, statements: [], results: [:temporary(0)] }
  expect to_machine_code(trees, bare(each(0, 100))) fails InvalidTrees {
    statement: none,
    problem: :undefined_temporary(0),
  }

  // The registers run out before the fault is reached.
  late = Trees<Word> { input_count: 2, statements: [], results: [:input(1), :input(0), :input(2)] }
  expect to_machine_code(late, bare(0)) fails InvalidTrees {
    statement: none,
    problem: :no_such_input(2),
  }
}
