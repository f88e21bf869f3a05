// This file is only here for its proofs. A generic function is proved for the types that it's
// given, so this gives it an operation that can have any identity and any signature.
import ./meaning { run }
import ./stacktrees { Instruction, Nesting, Operation, Signature, Trees }

pub data AnyOp { id: Int, declared: Signature }

pub AnyOp is Operation {
  fn signature(self) -> Signature { @declared }
}

pub fn to_trees(code: [Instruction<AnyOp>], max_nesting: Nesting) -> Trees<AnyOp> {
  stacktrees.to_trees(code, max_nesting)
}

pub fn to_code(trees: Trees<AnyOp>) -> List<Instruction<AnyOp>> { stacktrees.to_code(trees) }

pub fn round_trip(
  code: [Instruction<AnyOp>],
  max_nesting: Nesting,
) -> (Size, List<Instruction<AnyOp>>) {
  // On the inputs that the trees expect, the new code leaves the same stack as the old, after the
  // same side effects.
  claim if succeeds {
    run(code, result.0) is not none and identical(run(result.1, result.0), run(code, result.0))
  }

  trees = stacktrees.to_trees(code, max_nesting)
  (trees.input_count, stacktrees.to_code(trees))
}
