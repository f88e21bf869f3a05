// Shows a calculator's stack code as trees, and then as stack code again. Give it the code as its
// arguments, such as: dup mul read read swap sub print
import stacktrees { Instruction, Operation, Signature }

type Op = number(Int) | add | sub | mul | divmod | read | print

Op is Operation {
  fn signature(self) -> Signature {
    match self {
      :number(_) => Signature { takes: 0, gives: 1 }
      :add | :sub | :mul => Signature { takes: 2, gives: 1 }
      :divmod => Signature { takes: 2, gives: 2 }
      :read => Signature { takes: 0, gives: 1, has_side_effects: true }
      :print => Signature { takes: 1, gives: 0, has_side_effects: true }
    }
  }
}

Op is Shown {
  fn text(self) -> Text {
    match self {
      :number(value) => "{value}"
      :add => "add"
      :sub => "sub"
      :mul => "mul"
      :divmod => "divmod"
      :read => "read"
      :print => "print"
    }
  }
}

const words: List<Instruction<Op>> = [
  :apply(:add),
  :apply(:sub),
  :apply(:mul),
  :apply(:divmod),
  :apply(:read),
  :apply(:print),
  :drop,
  :dup,
  :over,
  :swap,
  :rot,
]

fn parse(word: Str) -> Instruction<Op>? {
  if word.to_int() is some(value) { return :apply(:number(value)) }
  try words.first_where(instruction => "{instruction}" == word)
}

fn main() -> u8 {
  var code = List<Instruction<Op>>()
  for argument in Env.args() {
    instruction = parse(argument) else {
      Log.line("{argument} isn't a whole number, or one of {words}")
      return 2
    }

    code.push(instruction)
  }

  trees = stacktrees.to_trees(code)
  Console.print("inputs: {trees.input_count}\n{trees}")
  Console.print(
    "as code: {stacktrees.to_code(trees).map(instruction => "{instruction}").join(" ")}"
  )
  0
}
