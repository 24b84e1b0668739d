test "the rules and the example share the first page, and the advice fits on the second" {
  longest = "mirrors -n {Int.max_value()} --from beginner --to beginner --seed {u64.max_value()}"
  expect sections(longest).map(section => section.page_count) == [1, 1]
}

expect Level.all.all(level => level.side > example_puzzle().side)
