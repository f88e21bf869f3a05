// Checks that time keeps in step with size, whatever a program's shape. Each program repeats a few
// instructions, and is timed against a plain sum of the same length, so the machine's speed cancels
// out.
import random
import stacktrees { Instruction, Operation, Signature }

type Op = one | add | divmod | read | print

Op is Operation {
  fn signature(self) -> Signature {
    match self {
      :one => Signature { takes: 0, gives: 1 }
      :add => Signature { takes: 2, gives: 1 }
      :divmod => Signature { takes: 2, gives: 2 }
      :read => Signature { takes: 0, gives: 1, has_side_effects: true }
      :print => Signature { takes: 1, gives: 0, has_side_effects: true }
    }
  }
}

Op is Shown {
  fn text(self) -> Text { @name }
}

type Code = List<Instruction<Op>>

const length = 100_000

// Healthy shapes take a few times as long as the sum, and quadratic ones up to 200 times.
const most_slowdown = 15

const alphabet: Code = [
  :apply(:one),
  :apply(:add),
  :apply(:divmod),
  :apply(:read),
  :apply(:print),
  :drop,
  :dup,
  :swap,
  :pick(length),
  :roll(length / 2),
  :roll(length),
]

// Makes every public call, and then reads the package's own code back.
fn time_of(pattern: Code) -> Duration {
  code = List.filled_by(length, at => pattern[at % pattern.size])
  start = Clock.monotonic()
  trees = stacktrees.to_trees(code)
  again = stacktrees.to_trees(stacktrees.to_code(trees))
  if "{again}".is_empty() { panic("trees always have a last line") }
  Clock.monotonic() - start
}

// A busy machine can slow any one run, so a pattern has a few tries.
fn check(pattern: Code) {
  for _ in 0..3 {
    if time_of(pattern) <= time_of([:apply(:one), :apply(:add)]) * most_slowdown { return }
  }

  Console.print("the pattern is {pattern}")
  panic("a pattern takes too long to convert")
}

fn main() {
  for first in alphabet {
    for second in alphabet { check([first, second]) }
  }

  var rng = random.new(1)
  for _ in 0..30 {
    check(List.filled_by(3 + rng.below(4), _ => alphabet[rng.below(alphabet.size)]))
  }
}
