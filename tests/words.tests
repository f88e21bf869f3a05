// A small stack language for the tests.
import bytes { Bytes }
import json { Json }
import stacktrees { Expression, Instruction, MachineInstruction, Operation, Signature }

pub data Word is Json, Bytes { name: Text, shape: Signature }

pub Word is Operation {
  fn signature(self) -> Signature { @shape }
}

pub Word is Shown {
  fn text(self) -> Text { @name }
}

pub type Code = List<Instruction<Word>>

pub type MachineCode = List<MachineInstruction<Word>>

pub fn word(name: Str) -> Word {
  shape = match name {
    "neg" | "sqrt" => Signature { takes: 1, gives: 1 }
    "add" | "sub" | "mul" => Signature { takes: 2, gives: 1 }
    "clamp" => Signature { takes: 3, gives: 1 }
    "divmod" => Signature { takes: 2, gives: 2 }
    "tick" => Signature { takes: 0, gives: 0, has_side_effects: true }
    "read" | "key" => Signature { takes: 0, gives: 1, has_side_effects: true }
    "mouse" => Signature { takes: 0, gives: 2, has_side_effects: true }
    "print" => Signature { takes: 1, gives: 0, has_side_effects: true }
    "load" => Signature { takes: 1, gives: 1, has_side_effects: true }
    "store" => Signature { takes: 2, gives: 0, has_side_effects: true }
    else => if name.to_int() is none {
      panic("no such word")
    } else {
      Signature { takes: 0, gives: 1 }
    }
  }

  Word { name, shape }
}

// Reads code such as "1 pick:3 add".
pub fn parse(source: Str) -> Code { source.words().map(token => instruction(token)) }

fn instruction(token: Str) -> Instruction<Word> {
  if token.strip_prefix("pick:") is some(digits) { return :pick(number(digits)) }
  if token.strip_prefix("roll:") is some(digits) { return :roll(number(digits)) }
  match token {
    "drop" => :drop
    "dup" => :dup
    "over" => :over
    "swap" => :swap
    "rot" => :rot
    else => :apply(word(token))
  }
}

// Reads code such as "store:0 1 load:0 add". Without a number, load and store are operations.
pub fn parse_with_registers(source: Str) -> MachineCode {
  source.words().map(token => machine_instruction(token))
}

fn machine_instruction(token: Str) -> MachineInstruction<Word> {
  if token.strip_prefix("store:") is some(digits) { return :store(number(digits)) }
  if token.strip_prefix("load:") is some(digits) { return :load(number(digits)) }
  :plain(instruction(token))
}

fn number(digits: Str) -> Size { Size(digits.to_int() else panic("a number follows a colon")) }

// Generated code. Its numbers are small, so that instructions often work on the same values.
pub type Few = Int where 0 <= it <= 3

// A limit on nesting that generated code often reaches.
pub type Shallow = Int where 1 <= it <= 4

pub type Sketch =
  | apply(Few, Few, Bool)
  | unary(Bool)
  | binary(Bool)
  | leaf(Bool)
  | pick(Few)
  | roll(Few)
  | drop
  | dup
  | over
  | swap
  | rot

// Names each operation after its position, so that a test can tell which one ran.
pub fn code_of(sketches: [Sketch]) -> Code {
  var code = Code()
  for at, sketch in sketches { code.push(sketched(at, sketch)) }
  code
}

fn sketched(at: Int, sketch: Sketch) -> Instruction<Word> {
  match sketch {
    :apply(takes, gives, has_side_effects) => numbered(at, takes, gives, has_side_effects)
    :leaf(has_side_effects) => numbered(at, 0, 1, has_side_effects)
    :unary(has_side_effects) => numbered(at, 1, 1, has_side_effects)
    :binary(has_side_effects) => numbered(at, 2, 1, has_side_effects)
    :pick(n) => :pick(n)
    :roll(n) => :roll(n)
    :drop => :drop
    :dup => :dup
    :over => :over
    :swap => :swap
    :rot => :rot
  }
}

// `reload` picks one of the stores so far, since few drawn programs would load only what's stored.
pub type MachineSketch = plain(Sketch) | store(Few) | reload(Few)

// Returns code that never loads a register before storing to it.
pub fn machine_code_of(sketches: [MachineSketch]) -> MachineCode {
  var code = MachineCode(), stored = List<Size>()
  for at, sketch in sketches {
    match sketch {
      :plain(plain) => code.push(:plain(sketched(at, plain)))
      :store(register) => {
        code.push(:store(register))
        stored.push(register)
      }
      :reload(age) => if not stored.is_empty() {
        code.push(:load(stored[stored.size - 1 - age % stored.size]))
      }
    }
  }

  code
}

fn numbered(at: Int, takes: Size, gives: Size, has_side_effects: Bool) -> Instruction<Word> {
  :apply(Word { name: "op{at}", shape: Signature { takes, gives, has_side_effects } })
}

pub fn call(name: Str, arguments: [Expression<Word>] = []) -> Expression<Word> {
  :call(word(name), copy arguments)
}
