// Makes code from the values that a test draws.
import stacktrees { Instruction, Signature }
import ./words { Code, MachineCode, Word }

// The numbers are small, so that instructions often work on the same values.
pub type Few = Int where 0 <= it <= 3

// A limit on nesting that generated code often reaches.
pub type Shallow = Int where 1 <= it <= 4

pub type Sketch =
  | apply(Few, Few, Bool)
  | unary(Bool)
  | binary(Bool)
  | leaf(Bool)
  | pick(Few)
  | roll(Few)
  | drop
  | dup
  | over
  | swap
  | rot

// Names each operation after its position, so that a test can tell which one ran.
pub fn code_of(sketches: [Sketch]) -> Code {
  var code = Code()
  for at, sketch in sketches { code.push(sketched(at, sketch)) }
  code
}

fn sketched(at: Int, sketch: Sketch) -> Instruction<Word> {
  match sketch {
    :apply(takes, gives, has_side_effects) => numbered(at, takes, gives, has_side_effects)
    :leaf(has_side_effects) => numbered(at, 0, 1, has_side_effects)
    :unary(has_side_effects) => numbered(at, 1, 1, has_side_effects)
    :binary(has_side_effects) => numbered(at, 2, 1, has_side_effects)
    :pick(n) => :pick(n)
    :roll(n) => :roll(n)
    :drop => :drop
    :dup => :dup
    :over => :over
    :swap => :swap
    :rot => :rot
  }
}

// `reload` picks one of the stores so far, since few drawn programs would load only what's stored.
pub type MachineSketch = plain(Sketch) | store(Few) | reload(Few)

// Returns code that never loads a register before storing to it.
pub fn machine_code_of(sketches: [MachineSketch]) -> MachineCode {
  var code = MachineCode(), stored = List<Size>()
  for at, sketch in sketches {
    match sketch {
      :plain(plain) => code.push(:plain(sketched(at, plain)))
      :store(register) => {
        code.push(:store(register))
        stored.push(register)
      }
      :reload(age) => if not stored.is_empty() {
        code.push(:load(stored[stored.size - 1 - age % stored.size]))
      }
    }
  }

  code
}

// A position and a register, for a load that may come before any store to it.
pub type Stray = (u8, Few)

pub fn with_stray_loads(sketches: [MachineSketch], strays: [Stray]) -> MachineCode {
  var code = machine_code_of(sketches)
  for (at, register) in strays { code.insert(at % (code.size + 1), :load(register)) }
  code
}

fn numbered(at: Int, takes: Size, gives: Size, has_side_effects: Bool) -> Instruction<Word> {
  :apply(Word { name: "op{at}", shape: Signature { takes, gives, has_side_effects } })
}
