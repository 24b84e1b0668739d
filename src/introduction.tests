import ./orders { Request, Week }
import ./samples { widest_mix }
import ./titles { Title }

test "the rules and the example share the first page, and the advice fits on the second" {
  request = each(
    Request.even(Int.max_value(), :beginner, :beginner),
    Request.mixed(widest_mix),
    Request.weekly(widest_mix, Week { number: 998, used: widest_mix }),
  )
  title = each<Title?>(none, "'".repeat(28))
  longest = Order { request, seed: u64.max_value(), title }
  rule = pages.rule_with(longest.label(), title)
  expect sections(longest, rule).map(section => section.page_count) == [1, 1]
}

expect Level.all.all(level => level.side > example_puzzle().side)
