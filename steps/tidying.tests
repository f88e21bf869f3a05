import ../tests/words { parse }

test "only a full turn of equal rolls is removed" {
  expect tidy(parse("roll:0 roll:1 roll:1 roll:2 roll:2 roll:2")) == []
  expect tidy(parse("roll:2 roll:2 roll:2 roll:2")) == parse("rot")
  expect tidy(parse("roll:2 roll:2 roll:1 roll:2")) == parse("rot rot swap rot")
  expect tidy(parse("roll:1 neg roll:1")) == parse("swap neg swap")
}

test "a swap is removed after a dup, but not after a deeper pick" {
  expect tidy(parse("pick:0 roll:1 pick:1 roll:1 pick:2")) == parse("dup over swap pick:2")
}
