test "each refusal says what's wrong" {
  expect "{Problem.no_copies}" == "there are no copies"
  expect "{Problem.repeated_name("a")}" == "more than one copy is named a"
  expect "{Problem.not_aligned("b", 1, 2)}" == "b has 1 place, but the first copy has 2"
  expect "{Problem.no_such_copy("a")}" == "there's no copy named a"
  expect "{Problem.only_gaps("a")}" == "a has only gaps, so it can't show where the root is"
}
