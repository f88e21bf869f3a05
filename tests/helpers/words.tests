// A small stack language for the tests.
import bytes { Bytes }
import json { Json }
import stacktrees { Expression, Instruction, MachineInstruction, Operation, Signature, Trees }

pub data Word is Json, Bytes { name: Text, shape: Signature }

pub Word is Operation {
  fn signature(self) -> Signature { @shape }
}

pub Word is Shown {
  fn text(self) -> Text { @name }
}

pub type Code = List<Instruction<Word>>

pub type MachineCode = List<MachineInstruction<Word>>

pub fn word(name: Str) -> Word {
  shape = match name {
    "nop" => Signature { takes: 0, gives: 0 }
    "sink" => Signature { takes: 1, gives: 0 }
    "neg" | "sqrt" => Signature { takes: 1, gives: 1 }
    "add" | "sub" | "mul" => Signature { takes: 2, gives: 1 }
    "clamp" => Signature { takes: 3, gives: 1 }
    "divmod" => Signature { takes: 2, gives: 2 }
    "tick" => Signature { takes: 0, gives: 0, has_side_effects: true }
    "read" | "key" => Signature { takes: 0, gives: 1, has_side_effects: true }
    "mouse" => Signature { takes: 0, gives: 2, has_side_effects: true }
    "print" => Signature { takes: 1, gives: 0, has_side_effects: true }
    "peek" => Signature { takes: 1, gives: 1, has_side_effects: true }
    "poke" => Signature { takes: 2, gives: 0, has_side_effects: true }
    else => if name.to_int() is none {
      panic("no such word")
    } else {
      Signature { takes: 0, gives: 1 }
    }
  }

  Word { name, shape }
}

// Reads code such as "1 pick:3 add".
pub fn parse(source: Str) -> Code { source.words().map(token => instruction(token)) }

fn instruction(token: Str) -> Instruction<Word> {
  if token.strip_prefix("pick:") is some(digits) { return :pick(number(digits)) }
  if token.strip_prefix("roll:") is some(digits) { return :roll(number(digits)) }
  match token {
    "drop" => :drop
    "dup" => :dup
    "over" => :over
    "swap" => :swap
    "rot" => :rot
    else => :apply(word(token))
  }
}

// Reads code such as "store:0 1 load:0 add".
pub fn parse_with_registers(source: Str) -> MachineCode {
  source.words().map(token => machine_instruction(token))
}

fn machine_instruction(token: Str) -> MachineInstruction<Word> {
  if token.strip_prefix("store:") is some(digits) { return :store(number(digits)) }
  if token.strip_prefix("load:") is some(digits) { return :load(number(digits)) }
  :plain(instruction(token))
}

fn number(digits: Str) -> Size { Size(digits.to_int() else panic("a number follows a colon")) }

pub fn call(name: Str, arguments: [Expression<Word>] = []) -> Expression<Word> {
  :call(word(name), copy arguments)
}

pub fn many_calls(takes: Size, gives: Size) -> Code {
  List.filled(200, :apply(Word { name: "huge", shape: Signature { takes, gives } }))
}

pub fn returning(input_count: Size, results: [Expression<Word>]) -> Trees<Word> {
  Trees { input_count, statements: [], results: copy results }
}
