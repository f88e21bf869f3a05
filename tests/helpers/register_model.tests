// A slow and plain way to write code with registers, with every store and load left in, and then to
// strike out the needless ones. It calls nothing of the package's.
import stacktrees { Expression, MachineInstruction, Trees }
import ./words { MachineCode, Word }

type Name = Expression<Word>

// `uses` has each use of a name that's still to come, and `registers` has each register's latest
// name. The register that was freed last is the first to be used again.
type Writer {
  code: MachineCode = [],
  uses: List<Name>,
  registers: List<Name> = [],
  free: List<Size> = [],
}

pub fn long_code_of(trees: Trees<Word>) -> MachineCode {
  values = trees.statements.map(statement => statement.value) + trees.results
  var writer = Writer { uses: values.flat_map(value => names_in(value)) }
  for number in reverse 0..trees.input_count { writer.keep(:input(number)) }
  for statement in trees.statements {
    writer.write(statement.value)
    for target in statement.targets.reversed() {
      writer.keep(target.map(number => Name.temporary(number)))
    }
  }

  for value in trees.results { writer.write(value) }
  writer.code
}

fn names_in(expression: Expression<Word>) -> List<Name> {
  :call(_, arguments) = expression else return [expression]
  arguments.flat_map(argument => names_in(argument))
}

// Stores the top value if its name will be used, and otherwise drops it.
fn Writer.keep(edit self, target: Name?) {
  if target is some(name) and @uses.has(name) {
    register = @free.pop() else @registers.size
    @registers.grow_to(register + 1, name)
    @registers[register] = name
    @code.push(:store(register))
  } else {
    @code.push(:plain(:drop))
  }
}

fn Writer.write(edit self, expression: Expression<Word>) {
  if expression is :call(word, arguments) {
    for argument in arguments { @write(argument) }
    @code.push(:plain(:apply(word)))
    return
  }

  register = @registers.find(expression) else panic("a name is stored before it's used")
  @code.push(:load(register))
  _ = @uses.remove(0)
  if not @uses.has(expression) { @free.push(register) }
}

// Strikes out one pair at a time, until there's none left that can go.
pub fn struck_out(long: MachineCode) -> MachineCode {
  var code = copy long
  while find_needless_pair(code) is some(at) { code.remove_range(at, at + 2) }
  code
}

fn find_needless_pair(code: MachineCode) -> Int? {
  for at, instruction in code {
    :store(register) = instruction else continue
    store = MachineInstruction<Word>.store(register)
    load = MachineInstruction<Word>.load(register)
    if code.get(at + 1) != load { continue }
    if code[at + 2..].first_where(later => later == store or later == load) != load { return at }
  }

  none
}
