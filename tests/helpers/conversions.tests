// Short ways to call the package.
import stacktrees {
  InvalidTrees, Machine, Trees, machine_code_to_trees, to_code, to_machine_code, to_trees,
}
import ./words { MachineCode, Word, parse, parse_with_registers }

pub fn code_for(source: Str, machine: Machine) -> MachineCode {
  to_machine_code(to_trees(parse(source)), machine)
}

pub fn bare(register_count: Size) -> Machine { Machine { register_count } }

pub fn one_line(trees: Trees<Word>) -> Text { "{trees}".replace("\n", "; ") }

// Puts numbers in front of the code, and shows what it does with them.
pub fn on_stack(numbers: Str, code: MachineCode) -> Text {
  one_line(machine_code_to_trees(parse_with_registers(numbers) + code))
}

pub fn refusal_of(trees: Trees<Word>) -> InvalidTrees? {
  _ = to_code(trees) catch refusal { return refusal }
  none
}
