import ../tests/helpers/words { Code, parse }

fn tidied(source: Str) -> Code { tidy(parse(source), proof_only(3)) }

test "only a full turn of equal rolls is removed" {
  expect tidied("roll:0 roll:1 roll:1 roll:2 roll:2 roll:2") == []
  expect tidied("roll:2 roll:2 roll:2 roll:2") == parse("rot")
  expect tidied("roll:2 roll:2 roll:1 roll:2") == parse("rot rot swap rot")
  expect tidied("roll:1 neg roll:1") == parse("swap neg swap")
}

test "a swap is removed after a dup, but not after a deeper pick" {
  expect tidied("pick:0 roll:1 pick:1 roll:1 pick:2") == parse("dup over swap pick:2")
}
