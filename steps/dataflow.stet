// Runs stack code symbolically. That removes the shuffles, and leaves the calls in their original
// order, each knowing where its arguments come from.
import ../stacktrees { Instruction, Operation, inputs_needed }

// An output is given by its call's position, and then by its own among that call's results.
pub type Source = input(Size) | output(Size, Size)

pub data Call<Op: Operation> { op: Op, arguments: List<Source> }

pub data Dataflow<Op: Operation> { input_count: Size, calls: List<Call<Op>>, stack: List<Source> }

pub fn dataflow_of<Op: Operation>(code: [Instruction<Op>]) -> Dataflow<Op> {
  input_count = Size(inputs_needed(code))
  stack = List.filled_by(input_count, number => Source.input(number))
  var flow = Dataflow<Op> { input_count, calls: [], stack }
  for instruction in code { flow.step(instruction) }
  flow
}

fn Dataflow.step(edit self, instruction: Instruction<Op>) {
  match instruction {
    :apply(op) => @apply(op)
    :drop => _ = @stack.remove(@stack.size - 1)
    :dup => @pick(0)
    :over => @pick(1)
    :pick(depth) => @pick(depth)
    :swap => @roll(1)
    :rot => @roll(2)
    :roll(depth) => @roll(depth)
  }
}

fn Dataflow.apply(edit self, op: Op) {
  arguments = @stack.split_off(@stack.size - op.signature().takes)
  for index in 0..op.signature().gives { @stack.push(:output(@calls.size, index)) }
  @calls.push(Call { op, arguments })
}

fn Dataflow.pick(edit self, depth: Size) { @stack.push(@stack[@stack.size - 1 - depth]) }

fn Dataflow.roll(edit self, depth: Size) {
  source = @stack.remove(@stack.size - 1 - depth)
  @stack.push(source)
}
