// Tries every short program, since the mistakes to fear need only a few instructions in a rare
// order.
import stacktrees { Expression, Nesting, to_code, to_trees }
import ./helpers/checks { expect_same_with_no_extra_work }
import ./helpers/drawn_code { Shallow, Sketch, code_of }
import ./helpers/interpreter { evaluate, nesting_of, run, sample_inputs }
import ./helpers/words { Code, Word, parse }

const alphabet = "1 neg sub divmod read peek print tick drop dup swap rot"

// Calls `check` with each program of `length` instructions that starts with `start`.
fn for_each_program<E>(start: Code, length: Int, check: fn(Code) fails E) fails E {
  choices = parse(alphabet)
  for number in 0..choices.size.pow(length - start.size) {
    var code = copy start, digits = number
    while code.size < length {
      code.push(choices[digits % choices.size])
      digits /= choices.size
    }

    for at, edit instruction in code {
      if edit instruction is :apply(word) { word.name.add("@{at}") }
    }

    check(code)
  }
}

fn check_both_ways(code: Code, max_nesting: Nesting) {
  trees = to_trees(code, max_nesting)
  expect nesting_of(trees) <= max_nesting

  inputs = sample_inputs(trees.input_count)
  actual = evaluate(trees, inputs)
  expect_same_with_no_extra_work(actual, run(code, inputs))
  expect run(to_code(trees), inputs) == actual
}

test "every program of five instructions means the same as trees, and as code again" {
  set_time_limit(120s)
  for_each_program(parse(each(alphabet.words().list())), 5, code => check_both_ways(code, 1000))
}

test "so does every program of four, when little or nothing may be nested" {
  max_nesting = Nesting(each(1, 2, 3))
  for_each_program([], 4, code => {
    check_both_ways(code, max_nesting)
    check_names_are_needed(code, max_nesting)
  })
}

test "no name could be replaced by its expression without changing the side effects" {
  set_time_limit(120s)
  start = parse(each("read read", "read peek", "1 peek"))
  for_each_program(start, 6, code => check_names_are_needed(code, 1000))
}

test "nor could one in a longer program" (sketches: List<Sketch>) {
  check_names_are_needed(code_of(sketches), 1000)
}

test "a low limit on nesting is kept, with no more names than it takes" (
  sketches: List<Sketch>,
  max_nesting: Shallow,
) {
  check_both_ways(code_of(sketches), max_nesting)
  check_names_are_needed(code_of(sketches), max_nesting)
}

fn check_names_are_needed(code: Code, max_nesting: Nesting) {
  trees = to_trees(code, max_nesting)
  inputs = sample_inputs(trees.input_count)
  for at, statement in trees.statements {
    [some(number)] = statement.targets else continue
    var shorter = copy trees, use_count = 0
    _ = shorter.statements.remove(at)
    for edit other in shorter.statements {
      use_count += substitute(edit other.value, number, statement.value)
    }

    for edit result in shorter.results {
      use_count += substitute(edit result, number, statement.value)
    }

    expect use_count > 1
      or nesting_of(shorter) > max_nesting
      or evaluate(shorter, inputs).effects != evaluate(trees, inputs).effects
  }
}

// Returns how many uses of the temporary it replaced.
fn substitute(edit expression: Expression<Word>, number: Size, value: Expression<Word>) -> Int {
  if expression == :temporary(number) {
    expression = value
    return 1
  }

  :call(_, arguments) = edit expression else return 0
  var count = 0
  for edit argument in arguments { count += substitute(edit argument, number, value) }
  count
}
