// Makes trees from the values that a test draws. `to_trees` would never return most of them: they
// have aliases, unused names and statements, repeated calls, and temporaries in any order.
import stacktrees { Expression, Signature, Statement, Trees }
import ./drawn_code { Few }
import ./words { Word, call }

// One move of an author, who keeps a list of unfinished expressions. Those that are left at the end
// are the results.
pub type Move =
  | input(Few)
  | temporary(Few)         // Counts back from the latest one.
  | nest(Few, Bool)        // Makes the last few expressions the arguments of a call.
  | repeat                 // Writes the last expression again, if it's small.
  | name(Bool)             // Moves it to a statement, which keeps its value or drops it.
  | state(Few, Few, Bool)  // Adds a statement whose call has any number of results.

// `names` has the temporaries in the order that they were defined.
type Author { trees: Trees<Word>, names: List<Size> = [] }

pub fn written(input_count: Few, moves: [Move]) -> Trees<Word> {
  var author = Author { trees: Trees { input_count, statements: [], results: [] } }
  for move in moves { author.make(move) }
  author.trees
}

fn Author.make(edit self, move: Move) {
  match move {
    :input(number) => if number < @trees.input_count { @trees.results.push(:input(number)) }
    :temporary(age) => if @names.get(@names.size - 1 - age) is some(number) {
      @trees.results.push(:temporary(number))
    }
    :nest(takes, has_side_effects) => {
      value = @call(takes, 1, has_side_effects)
      @trees.results.push(value)
    }
    :repeat => if @trees.results.last() is some(last) and is_small(last) {
      @trees.results.push(last)
    }
    :name(is_kept) => if @trees.results.pop() is some(value) { @define([is_kept], value) }
    :state(takes, gives, has_side_effects) => {
      value = @call(takes, gives, has_side_effects)
      @define(List.filled_by(gives, at => (at + takes) % 3 != 0), value)
    }
  }
}

// Repeating any expression could double the size of the trees with every other move.
fn is_small(expression: Expression<Word>) -> Bool {
  :call(_, arguments) = expression else return true
  arguments.all(argument => argument is not :call(_, [_, ..]))
}

fn Author.call(edit self, most: Few, gives: Few, has_side_effects: Bool) -> Expression<Word> {
  arguments = @trees.results.split_off(max(@trees.results.size - most, 0))
  shape = Signature { takes: arguments.size, gives, has_side_effects }
  :call(Word { name: "op{most}", shape }, arguments)
}

fn Author.define(edit self, are_kept: [Bool], value: Expression<Word>) {
  var targets = List<Size?>()
  for is_kept in are_kept {
    if is_kept { @names.push(@names.size ^ 5) }
    targets.push(if is_kept { @names.last() } else { none })
  }

  @trees.statements.push(Statement { targets, value })
}

// A careless edit, which may or may not leave the trees well formed.
pub type Slip =
  | lose_input
  | lose_statement(Few)
  | repeat_statement(Few)
  | move_to_front(Few)
  | add_target(Few)
  | lose_argument(Few)
  | use_as_argument(Few)

pub fn slipped(take good: Trees<Word>, slip: Slip) -> Trees<Word> {
  var trees = good
  edit statements = trees.statements
  if statements.is_empty() { return trees }
  match slip {
    :lose_input => trees.input_count = max(trees.input_count - 1, 0)
    :lose_statement(at) => _ = statements.remove(at % statements.size)
    :repeat_statement(at) => statements.push(statements[at % statements.size])
    :move_to_front(at) => statements.insert(0, statements.remove(at % statements.size))
    :add_target(at) => statements[at % statements.size].targets.push(none)
    :lose_argument(at) => if edit statements[at % statements.size].value is :call(_, arguments) {
      _ = arguments.pop()
    }
    :use_as_argument(at) =>
      trees.results.push(call("neg", [statements[at % statements.size].value]))
  }

  trees
}
