import ./mixes { Mix }
import ./orders { Request, Week }

const widest = Mix { shares: [100_000; 5] }

test "the rules and the example share the first page, and the advice fits on the second" {
  request = each(
    Request.even(Int.max_value(), :beginner, :beginner),
    Request.mixed(widest),
    Request.weekly(widest, Week { number: 998, used: widest }),
  )
  longest = Order { request, seed: u64.max_value() }
  expect sections(longest).map(section => section.page_count) == [1, 1]
}

expect Level.all.all(level => level.side > example_puzzle().side)

test "a command is broken before an option, and only if it's too long" {
  expect command(Order { request: :mixed(widest), seed: 123456789012345 }).text
    == "  mirrors --mix {widest} \\\n    --seed 123456789012345\n"
  full_line = command(Order { request: :mixed(widest), seed: 12345678901234 }).text
  expect full_line == "  mirrors --mix {widest} --seed 12345678901234\n"
    and full_line.size == 72 + 1
}

test "a command with -n is wrapped as it is in old booklets" {
  order = Order { request: :even(1000, :beginner, :beginner), seed: u64.max_value() }
  expect command(order).text
    == "  mirrors -n 1000 --from beginner --to beginner --seed\n  18446744073709551615\n"
}
