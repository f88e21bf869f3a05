// This file is only here for its proofs. A generic function is proved for the types that it's
// given, so this gives it an operation that can have any identity and any signature.
import ./meaning { evaluate, run }
import ./stacktrees { Instruction, Nesting, Operation, Signature, Trees }

pub data AnyOp { id: Int, declared: Signature }

pub AnyOp is Operation {
  fn signature(self) -> Signature { @declared }
}

pub fn to_trees(code: [Instruction<AnyOp>], max_nesting: Nesting) -> Trees<AnyOp> {
  stacktrees.to_trees(code, max_nesting)
}

pub fn to_code(trees: Trees<AnyOp>) -> List<Instruction<AnyOp>> {
  tested claim if succeeds {
    evaluate(trees) is not none and identical(run(result, trees.input_count), evaluate(trees))
  }

  stacktrees.to_code(trees)
}
