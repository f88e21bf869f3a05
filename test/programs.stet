// What the scripts make their programs from.
import stacktrees { Instruction, MachineInstruction, Operation, Signature }

pub type Op = one | add | mul | divmod | read | print

pub Op is Operation {
  fn signature(self) -> Signature {
    match self {
      :one => Signature { takes: 0, gives: 1 }
      :add | :mul => Signature { takes: 2, gives: 1 }
      :divmod => Signature { takes: 2, gives: 2 }
      :read => Signature { takes: 0, gives: 1, has_side_effects: true }
      :print => Signature { takes: 1, gives: 0, has_side_effects: true }
    }
  }
}

pub Op is Shown {
  fn text(self) -> Text { @name }
}

pub type Code = List<Instruction<Op>>

pub type MachineCode = List<MachineInstruction<Op>>

// Repeats the pattern until there are this many instructions.
pub fn repeated(pattern: Code, size: Size) -> Code {
  List.filled_by(size, at => pattern[at % pattern.size])
}

pub fn repeated_with_registers(pattern: MachineCode, size: Size) -> MachineCode {
  List.filled_by(size, at => pattern[at % pattern.size])
}
