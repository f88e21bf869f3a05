// A value isn't stored just to be loaded straight back.
import stacktrees { TooFewRegisters, machine_code_to_trees, to_machine_code, to_trees }
import ./helpers/conversions { bare, code_for, on_stack }
import ./helpers/words { parse, parse_with_registers }

test "a store and the load straight after it are left out" {
  trees = to_trees(parse("swap 1 add swap 1 add"))
  expect "{trees}" == "return add(in0, 1), add(in1, 1)"

  code = to_machine_code(trees, bare(2))
  expect code == parse_with_registers("store:0 1 add load:0 1 add")
  expect on_stack("99 3 10", code) == "return 99, add(3, 1), add(10, 1)"
}

test "so is a pair that this brings together" {
  code = code_for("divmod swap", bare(2))
  expect code == parse_with_registers("divmod store:0 store:1 load:0 load:1")
  expect on_stack("17 5", code) == "t0, t1 = divmod(17, 5); return t1, t0"
}

test "a machine that can run the shorter code gets it, with fewer registers than are enough" {
  source = "swap 1 add swap 1 add"
  expect code_for(source, bare(1)) == parse_with_registers("store:0 1 add load:0 1 add")
  expect code_for(source, bare(0)) fails TooFewRegisters { enough: 2 }
}

test "one that can't is told what's enough, and not what the shorter code takes" {
  trees = to_trees(parse("swap sub mul add"))
  expect "{trees}" == "return add(in0, mul(in1, sub(in3, in2)))"

  code = to_machine_code(trees, bare(2))
  expect code == parse_with_registers("store:0 store:1 load:0 load:1 sub mul add")
  expect on_stack("1 2 3 10", code) == "return add(1, mul(2, sub(10, 3)))"
  expect to_machine_code(trees, bare(1)) fails TooFewRegisters { enough: 4 }
}

test "one register holds a remainder while its quotient is printed" {
  trees = to_trees(parse("divmod swap print neg"))
  expect "{trees}" == "t0, t1 = divmod(in0, in1)\nprint(t0)\nreturn neg(t1)"

  code = to_machine_code(trees, bare(1))
  expect code == parse_with_registers("divmod store:0 print load:0 neg")
  expect on_stack("17 5", code) == "t0, t1 = divmod(17, 5); print(t0); return neg(t1)"
}

test "the shorter code may reach for fewer inputs than the trees have" {
  trees = to_trees(parse("rot rot rot swap"))
  expect "{trees}" == "return in0, in2, in1"

  opened = machine_code_to_trees(to_machine_code(trees, bare(3)))
  expect opened.input_count == 2 and "{opened}" == "return in1, in0"
}

test "a pair stays if its value is loaded again" {
  expect code_for("dup mul", bare(1)) == parse_with_registers("store:0 load:0 load:0 mul")

  // Without the second pair, the last load would quietly get the first read's value.
  expect code_for("read dup mul print read dup print neg", bare(1)) == parse_with_registers(
    "read store:0 load:0 load:0 mul print read store:0 load:0 print load:0 neg"
  )
}

test "a pair that stays keeps the pair around it apart" {
  expect code_for("over add add", bare(2))
    == parse_with_registers("store:0 store:1 load:1 load:0 load:1 add add")
}

test "a pair goes if its register is only loaded again for another value" {
  expect code_for("neg dup mul", bare(1)) == parse_with_registers("neg store:0 load:0 load:0 mul")
}
