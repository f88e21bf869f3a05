import stacktrees {
  InvalidTrees, Machine, MachineInstruction, Statement, TooFewRegisters, Trees,
  machine_code_to_trees, to_code, to_machine_code, to_trees,
}
import ./helpers/conversions { bare, code_for, on_stack }
import ./helpers/words { Word, call, parse, parse_with_registers, returning }

const trillion = 1_000_000_000_000

test "a subtraction in reverse takes a swap, or two registers" {
  expect code_for("swap sub", Machine { has_swap: true }) == parse_with_registers("swap sub")
  expect code_for("swap sub", bare(2)) == parse_with_registers("store:0 store:1 load:0 load:1 sub")
  expect on_stack("3 10", code_for("swap sub", bare(2))) == "return sub(10, 3)"
  expect code_for("swap sub", bare(1)) fails TooFewRegisters { enough: 2 }
  expect "{TooFewRegisters { enough: 2 }}"
    == "the machine has too few registers, and 2 would be enough"
}

test "a hypotenuse comes back without over or rot, and opens as it was" {
  machine = Machine { has_dup: true, has_swap: true, register_count: 2 }
  code = code_for("dup mul swap dup mul add sqrt", machine)
  expect code.all(instruction => instruction is not :plain(:over | :rot | :pick(_) | :roll(_)))
  expect on_stack("99 3 4", code)
    == "t0 = 3; t1 = 4; return 99, sqrt(add(mul(t1, t1), mul(t0, t0)))"
  expect "{machine_code_to_trees(code)}" == "return sqrt(add(mul(in1, in1), mul(in0, in0)))"
}

test "a roll that's too deep takes a register for each value" {
  expect code_for("roll:3", Machine { deepest_roll: 3 }) == parse_with_registers("roll:3")
  expect code_for("roll:3", Machine { deepest_roll: 2 }) fails TooFewRegisters { enough: 4 }

  code = code_for("roll:3", Machine { deepest_roll: 2, register_count: trillion })
  expect on_stack("1 2 3 4", code) == "return 2, 3, 4, 1"
}

test "a shuffle counts only as it's spelled" {
  deep = Machine { deepest_pick: 9, deepest_roll: 9 }
  expect code_for(each("dup", "over add", "swap", "rot"), deep) fails TooFewRegisters { .. }

  named = Machine { has_dup: true, has_over: true, has_swap: true, has_rot: true }
  expect code_for("roll:3", named) fails TooFewRegisters { enough: 4 }
}

test "a machine needs only the shuffle that copies an input that's in place" {
  expect code_for("over", Machine { has_over: true }) == parse_with_registers("over")
  expect code_for("pick:9 add", Machine { deepest_pick: 9 }) == parse_with_registers("pick:9 add")
}

test "code with registers stores even the inputs that begin the results in order" {
  trees = returning(2, [:input(0), call("add", [:input(1), :input(0)])])
  expect to_machine_code(trees, bare(2))
    == parse_with_registers("store:0 store:1 load:1 load:0 load:1 add")
  expect to_machine_code(trees, Machine { has_over: true, register_count: 2 })
    == parse_with_registers("over add")
}

test "an input that's in place counts toward the registers that are enough" {
  trees = returning(3, [:input(0), :input(2)])
  expect to_code(trees) == parse("swap drop")
  expect to_machine_code(trees, bare(1)) == parse_with_registers("store:0 drop load:0")
  expect to_machine_code(trees, bare(0)) fails TooFewRegisters { enough: 2 }
}

test "a pick that's too deep takes a register for each value" {
  expect code_for("pick:9 add", Machine {
    deepest_pick: 8,
    register_count: 9,
  }) fails TooFewRegisters { enough: 10 }

  stores = List.filled_by(10, register => MachineInstruction<Word>.store(register))
  loads = List.filled_by(10, register => MachineInstruction<Word>.load(register))
  expect code_for("pick:9 add", Machine { deepest_pick: 8, register_count: 10 })
    == stores + loads.reversed() + parse_with_registers("load:9 add")
}

test "code that had no shuffle may come back needing a shuffle, or registers" {
  source = "1 7 2 divmod add add"
  expect code_for(source, Machine { has_rot: true })
    == parse_with_registers("7 2 divmod 1 rot rot add add")
  expect code_for(source, bare(2))
    == parse_with_registers("7 2 divmod store:0 store:1 1 load:1 load:0 add add")
  expect code_for(source, bare(1)) fails TooFewRegisters { enough: 2 }
}

test "one register serves one temporary after another" {
  expect code_for("read dup mul print ".repeat(3), bare(1))
    == parse_with_registers("read store:0 load:0 load:0 mul print ".repeat(3))
}

test "a value that's never used takes no register" {
  trees = Trees<Word> {
    input_count: 3,
    statements: [Statement { targets: [0, none], value: call("divmod", [:input(0), :input(2)]) }],
    results: [call("add", [:temporary(0), :temporary(0)])],
  }

  expect on_stack("17 0 5", to_machine_code(trees, bare(2)))
    == "t0, _ = divmod(17, 5); return add(t0, t0)"
  expect to_machine_code(trees, bare(1))
    == parse_with_registers("store:0 drop load:0 divmod drop store:0 load:0 load:0 add")
  expect to_machine_code(trees, bare(0)) fails TooFewRegisters { enough: 2 }
}

test "invalid trees are refused as such, whatever the machine" {
  trees = Trees<Word> { input_count: 0, statements: [], results: [:temporary(0)] }
  expect to_machine_code(trees, bare(each(0, 100))) fails InvalidTrees {
    statement: none,
    problem: :undefined_temporary(0),
  }

  // The registers run out before the fault is reached.
  late = Trees<Word> { input_count: 2, statements: [], results: [:input(1), :input(0), :input(2)] }
  expect to_machine_code(late, bare(0)) fails InvalidTrees {
    statement: none,
    problem: :no_such_input(2),
  }
}

// A value isn't stored just to be loaded straight back.

test "a store and the load straight after it are left out" {
  trees = to_trees(parse("swap 1 add swap 1 add"))
  expect "{trees}" == "return add(in0, 1), add(in1, 1)"

  code = to_machine_code(trees, bare(2))
  expect code == parse_with_registers("store:0 1 add load:0 1 add")
  expect on_stack("99 3 10", code) == "return 99, add(3, 1), add(10, 1)"
}

test "so is a pair that this brings together" {
  code = code_for("divmod swap", bare(2))
  expect code == parse_with_registers("divmod store:0 store:1 load:0 load:1")
  expect on_stack("17 5", code) == "t0, t1 = divmod(17, 5); return t1, t0"
}

test "a machine that can run the shorter code gets it, with fewer registers than are enough" {
  source = "swap 1 add swap 1 add"
  expect code_for(source, bare(1)) == parse_with_registers("store:0 1 add load:0 1 add")
  expect code_for(source, bare(0)) fails TooFewRegisters { enough: 2 }
}

test "one that can't is told what's enough, and not what the shorter code takes" {
  trees = to_trees(parse("swap sub mul add"))
  expect "{trees}" == "return add(in0, mul(in1, sub(in3, in2)))"

  code = to_machine_code(trees, bare(2))
  expect code == parse_with_registers("store:0 store:1 load:0 load:1 sub mul add")
  expect on_stack("1 2 3 10", code) == "return add(1, mul(2, sub(10, 3)))"
  expect to_machine_code(trees, bare(1)) fails TooFewRegisters { enough: 4 }
}

test "one register holds a remainder while its quotient is printed" {
  trees = to_trees(parse("divmod swap print neg"))
  expect "{trees}" == "t0, t1 = divmod(in0, in1)\nprint(t0)\nreturn neg(t1)"

  code = to_machine_code(trees, bare(1))
  expect code == parse_with_registers("divmod store:0 print load:0 neg")
  expect on_stack("17 5", code) == "t0, t1 = divmod(17, 5); print(t0); return neg(t1)"
}

test "the shorter code may reach for fewer inputs than the trees have" {
  trees = to_trees(parse("rot rot rot swap"))
  expect "{trees}" == "return in0, in2, in1"

  opened = machine_code_to_trees(to_machine_code(trees, bare(3)))
  expect opened.input_count == 2 and "{opened}" == "return in1, in0"
}

test "a pair stays if its value is loaded again" {
  expect code_for("dup mul", bare(1)) == parse_with_registers("store:0 load:0 load:0 mul")

  // Without the second pair, the last load would quietly get the first read's value.
  expect code_for("read dup mul print read dup print neg", bare(1)) == parse_with_registers(
    "read store:0 load:0 load:0 mul print read store:0 load:0 print load:0 neg"
  )
}

test "a pair that stays keeps the pair around it apart" {
  expect code_for("over add add", bare(2))
    == parse_with_registers("store:0 store:1 load:1 load:0 load:1 add add")
}

test "a pair goes if its register is only loaded again for another value" {
  expect code_for("neg dup mul", bare(1)) == parse_with_registers("neg store:0 load:0 load:0 mul")
}
