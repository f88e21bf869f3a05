import stacktrees {
  LoadBeforeStore, Nesting, deepest_nesting, inputs_needed, machine_code_to_trees,
  machine_inputs_needed, to_trees,
}
import ./helpers/checks { expect_same_with_no_extra_work }
import ./helpers/conversions { one_line }
import ./helpers/drawn_code { MachineSketch, Shallow, Stray, machine_code_of, with_stray_loads }
import ./helpers/interpreter { EmptyRegister, evaluate, run, run_with_registers, sample_inputs }
import ./helpers/words { Code, MachineCode, parse_with_registers }

fn trees(source: Str, max_nesting: Nesting = deepest_nesting) -> Text {
  opened = machine_code_to_trees(parse_with_registers(source), max_nesting)
  "{opened.input_count} in: {one_line(opened)}"
}

test "stores and loads vanish, and never cause a name by themselves" {
  expect trees("read store:5 2 load:5 load:5 mul add")
    == "0 in: t0 = read(); return add(2, mul(t0, t0))"
  expect trees("read store:0 read print load:0") == "0 in: t0 = read(); print(read()); return t0"
  expect trees("read store:0 load:0 neg") == "0 in: return neg(read())"
  expect trees("store:0 store:1 load:0 load:1 sub") == "2 in: return sub(in1, in0)"
}

test "a value that's stored and never loaded counts as dropped" {
  expect trees("read store:0 2 store:0 load:0") == "0 in: _ = read(); return 2"
  expect trees("1 add store:0") == "1 in: return"
  expect trees("read dup store:0") == "0 in: return read()"
}

test "a copy keeps its value when its register is stored to again" {
  expect trees("1 store:0 load:0 2 store:0 load:0 sub") == "0 in: return sub(1, 2)"
}

test "a huge register number is like any other" {
  expect trees("store:1000000000000 load:1000000000000") == "1 in: return in0"
}

test "the limit on nesting holds through a register" {
  expect trees("neg store:0 load:0 neg", 1) == "1 in: t0 = neg(in0); return neg(t0)"
  expect machine_code_to_trees(
    parse_with_registers("neg store:0 load:0 ".repeat(1001))
  ).statements.size == 1
}

test "the first load before a store is refused, even if nothing uses it" {
  expect trees("1 store:0 load:1 load:2") fails LoadBeforeStore { register: 1, position: 2 }
  expect trees("load:0 drop 1 store:0") fails LoadBeforeStore { register: 0, position: 0 }
  expect "{LoadBeforeStore { register: 1, position: 2 }}"
    == "at position 2, register 1 is loaded before anything is stored to it"
}

test "so it is in code whose inputs wouldn't fit in memory" {
  code: MachineCode = [:plain(:pick(1_000_000_000_000)), :load(7)]
  expect machine_code_to_trees(code) fails LoadBeforeStore { register: 7, position: 1 }
}

test "code with stray loads is refused exactly where a machine would stop" (
  sketches: List<MachineSketch>,
  strays: [Stray; 2],
) {
  code = with_stray_loads(sketches, strays)
  _ = run_with_registers(code, sample_inputs(machine_inputs_needed(code))) catch EmptyRegister(e) {
    expect machine_code_to_trees(code) fails LoadBeforeStore(refusal)
      and (refusal.register, refusal.position) == (e.register, e.position)
    return
  }

  expect machine_code_to_trees(code) succeeds
}

test "the trees do what the code does" (sketches: List<MachineSketch>, max_nesting: Nesting) {
  code = machine_code_of(sketches)
  opened = machine_code_to_trees(code, max_nesting)
  expect opened.input_count == machine_inputs_needed(code)

  inputs = sample_inputs(opened.input_count)
  expect_same_with_no_extra_work(evaluate(opened, inputs), run_with_registers(code, inputs))
}

test "they're the trees of the same code with shuffles in place of its registers" (
  sketches: List<MachineSketch>,
  max_nesting: Shallow?,
) {
  code = machine_code_of(sketches)
  limit = max_nesting else deepest_nesting
  expect machine_code_to_trees(code, limit) == to_trees(without_registers(code), limit)
}

// Keeps the registers on the stack, among the other values.
fn without_registers(code: MachineCode) -> Code {
  // `cells` has the register that each place on the stack stands for, if any.
  var out = Code(), cells = List<Size?>.filled(machine_inputs_needed(code), none)
  for instruction in code {
    match instruction {
      :plain(plain) => {
        takes = inputs_needed([plain])
        for _ in 0..takes { _ = roll_up(edit out, edit cells, none, takes - 1) }
        out.push(plain)
        cells.truncate(cells.size - takes)
        cells.grow_by(run([plain], sample_inputs(takes)).stack.size, none)
      }
      :store(register) => {
        forget(edit out, edit cells, register)
        _ = roll_up(edit out, edit cells, none, 0)
        cells[cells.size - 1] = register
      }
      :load(register) => {
        out.push(:pick(cells.reversed().find(register) else panic("it was stored")))
        cells.push(none)
      }
    }
  }

  for register in 0..4 { forget(edit out, edit cells, register) }
  out
}

fn forget(edit out: Code, edit cells: List<Size?>, register: Size) {
  if roll_up(edit out, edit cells, register, 0) {
    out.push(:drop)
    _ = cells.pop()
  }
}

// Moves up the cell that has `skipped` like it above it. Returns false if there's none.
fn roll_up(edit out: Code, edit cells: List<Size?>, wanted: Size?, skipped: Int) -> Bool {
  places = List.filled_by(cells.size, at => at).filter(at => cells[at] == wanted)
  at = places.get(places.size - 1 - skipped) else return false
  out.push(:roll(cells.size - 1 - at))
  cells.push(cells.remove(at))
  true
}
