import stacktrees { Expression, Nesting, deepest_nesting, inputs_needed, to_trees }
import ./helpers/checks { expect_same_with_no_extra_work }
import ./helpers/conversions { one_line }
import ./helpers/drawn_code { Shallow, Sketch, code_of }
import ./helpers/interpreter { evaluate, nesting_of, run, sample_inputs }
import ./helpers/words { Word, parse }

fn trees(source: Str, max_nesting: Nesting = deepest_nesting) -> Text {
  one_line(to_trees(parse(source), max_nesting))
}

test "values that are used once are nested" {
  expect trees("") == "return"
  expect trees("1 2 add 3 mul") == "return mul(add(1, 2), 3)"
  expect trees("swap sub") == "return sub(in1, in0)"
  expect trees("1 2 swap sub") == "return sub(2, 1)"
  expect trees("rot") == "return in1, in2, in0"
  expect trees("read key sub print") == "print(sub(read(), key())); return"
  expect trees("read key swap neg swap sub") == "return sub(neg(read()), key())"
  expect trees("1 2 add tick neg") == "tick(); return neg(add(1, 2))"
}

test "a duplicated result is named, if both copies are used" {
  expect trees("add dup mul") == "t0 = add(in0, in1); return mul(t0, t0)"
  expect trees("2 dup") == "t0 = 2; return t0, t0"
  expect trees("read dup print") == "t0 = read(); print(t0); return t0"
  expect trees("dup mul") == "return mul(in0, in0)"
  expect trees("read dup drop neg") == "return neg(read())"
  expect trees("read dup neg drop") == "return read()"
}

test "a side effect is named where nesting it would change the order" {
  expect trees("read key swap sub") == "t0 = read(); return sub(key(), t0)"
  expect trees("read key swap") == "t0 = read(); return key(), t0"
  expect trees("dup peek swap 0 poke") == "t0 = peek(in0); poke(in0, 0); return t0"
  expect trees("read neg tick") == "t0 = read(); tick(); return neg(t0)"
  expect trees("read key dup mul add") == "t0 = read(); t1 = key(); return add(t0, mul(t1, t1))"
}

test "a dropped result keeps its side effects, and nothing else" {
  expect trees("read drop") == "_ = read(); return"
  expect trees("read key add neg drop") == "_ = read(); _ = key(); return"
  expect trees("add drop") == "return"
  expect trees("divmod drop drop") == "return"
}

test "an operation that gives nothing is left out, unless it has side effects" {
  expect trees("1 nop sink 2") == "return 2"
  expect trees("read nop sink") == "_ = read(); return"
  expect trees("read key add tick") == "t0 = read(); t1 = key(); tick(); return add(t0, t1)"
}

test "a call with several results has a statement" {
  expect trees("divmod sub") == "t0, t1 = divmod(in0, in1); return sub(t0, t1)"
  expect trees("divmod swap drop") == "_, t0 = divmod(in0, in1); return t0"
  expect trees("mouse drop drop") == "_, _ = mouse(); return"
}

test "an expression that would be too deep is split" {
  expect trees("1 add 2 mul 3 sub", 1) == "t0 = add(in0, 1); t1 = mul(t0, 2); return sub(t1, 3)"
  expect trees("1 add 2 mul 3 sub", 2) == "t0 = add(in0, 1); return sub(mul(t0, 2), 3)"
  expect to_trees(parse("neg ".repeat(1000))).statements.size == 0
  expect to_trees(parse("neg ".repeat(1001))).statements.size == 1
}

test "a long chain is nested right up to the limit" {
  link = each("neg ", "peek ", "1 add ", "1 swap sub ", "read swap sub ", "1 swap 2 clamp ")
  max_nesting = Nesting(each(1, 2, 7, 999, 1000))
  expect nesting_of(to_trees(parse(link.repeat(2001) + each("", "print")), max_nesting))
    == max_nesting
}

test "the trees do what the code does" (sketches: List<Sketch>, max_nesting: Nesting) {
  code = code_of(sketches)
  recovered = to_trees(code, max_nesting)
  expect recovered.input_count == inputs_needed(code)

  inputs = sample_inputs(recovered.input_count)
  expect_same_with_no_extra_work(evaluate(recovered, inputs), run(code, inputs))
}

test "statements are calls that matter, and names are used and numbered in order" (
  sketches: List<Sketch>,
  max_nesting: Shallow?,
) {
  recovered = to_trees(code_of(sketches), max_nesting else deepest_nesting)
  var names = List<Size>()
  for statement in recovered.statements {
    targets = statement.targets.filter_map(target => target)
    expect statement.value is :call(word, _) and (word.shape.has_side_effects or targets.size > 0)
    names.extend(targets)
  }

  expect names == List.filled_by(names.size, at => Size(at))

  var used = Set<Size>()
  for statement in recovered.statements { add_names(edit used, statement.value) }
  for expression in recovered.results { add_names(edit used, expression) }
  expect used == Set.of(names)
}

fn add_names(edit names: Set<Size>, expression: Expression<Word>) {
  match expression {
    :input(_) => {}
    :temporary(number) => names.add(number)
    :call(_, arguments) => for argument in arguments { add_names(edit names, argument) }
  }
}
