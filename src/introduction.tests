import cli
import shlex
import ./mixes { Count, Mix }
import ./options { Options }
import ./orders { Request, Week, WeekNumber }
import ./titles { Title }

const widest = Mix { shares: [100_000; 5] }

test "the rules and the example share the first page, and the advice fits on the second" {
  request = each(
    Request.even(Int.max_value(), :beginner, :beginner),
    Request.mixed(widest),
    Request.weekly(widest, Week { number: 998, used: widest }),
  )
  title = each<Title?>(none, "'".repeat(28))
  longest = Order { request, seed: u64.max_value(), title }
  rule = pages.rule_with(longest.label(), title)
  expect sections(longest, rule).map(section => section.page_count) == [1, 1]
}

expect Level.all.all(level => level.side > example_puzzle().side)

test "a command is broken before an option, and only if it's too long" {
  expect command_for(Order { request: :mixed(widest), seed: 123456789012345 }).text
    == "  mirrors --mix {widest} \\\n    --seed 123456789012345\n"
  full_line = command_for(Order { request: :mixed(widest), seed: 12345678901234 }).text
  expect full_line == "  mirrors --mix {widest} --seed 12345678901234\n"
    and full_line.size == 72 + 1
}

test "a command with -n is broken in the same way" {
  full_line = Order { request: :even(10, :beginner, :beginner), seed: 1234567890123456789 }
  expect command_for(full_line).text
    == "  mirrors -n 10 --from beginner --to beginner --seed 1234567890123456789\n"

  count = each(10, 100, 1000)
  order = Order { request: :even(count, :beginner, :beginner), seed: u64.max_value() }
  expect command_for(order).text
    == "  mirrors -n {count} --from beginner --to beginner \\\n    --seed 18446744073709551615\n"
}

test "a command ends with the title, and one with -n is then broken before an option" {
  order = Order { request: :even(1, :easy, :easy), seed: 7, title: "Maths" }
  expect command_for(order).text
    == "  mirrors -n 1 --from easy --to easy --seed 7 --title 'Maths'\n"
  expect command_for(Order { ..order, title: "Jo's Puzzle Circle" }).text
    == "  mirrors -n 1 --from easy --to easy --seed 7 \\\n    --title 'Jo'\\''s Puzzle Circle'\n"
}

test "a title is only quoted in halves if it's too long for its own line" {
  order = Order { request: :mixed(widest), seed: 7, title: "'".repeat(10) + "a".repeat(18) }
  apostrophe = `'\''`
  expect command_for(order).text.lines()[1..]
    == ["    --title '{apostrophe.repeat(10)}{"a".repeat(18)}'"]
  expect command_for(Order { ..order, title: "'".repeat(11) + "a".repeat(17) }).text.lines()[1..]
    == ["    --title '{apostrophe.repeat(11)}aaa'\\", "'{"a".repeat(14)}'"]
}

type TitleSize = Int where 1 <= it <= 28
type Printable = u8 where ' ' <= it <= '~'

// About half of the characters are apostrophes, and a space at either end becomes a backslash.
fn title_from(size: TitleSize, drawn: [Printable?; 28]) -> Title {
  var title = ""
  for at, choice in drawn[..size] {
    byte = choice else '\''
    title.push(if byte == ' ' and (at == 0 or at == size - 1) { '\\' } else { byte })
  }

  title
}

test "a shell reads any title back from a command, after the usual options" (
  size: TitleSize,
  drawn: [Printable?; 28],
  seed: u64,
) {
  request = each(
    Request.even(10, :beginner, :expert),
    Request.mixed(widest),
    Request.weekly(widest, Week { number: 998, used: widest }),
  )
  (order, title) = (Order { request, seed }, title_from(size, drawn))
  printed = command_for(Order { ..order, title }).text
  usual = command_for(order).text.words().filter(word => word != `\`).map(word => "{word}")
  expect shlex.split(printed) == usual + ["--title", title]

  lines = printed.lines()
  expect lines.all(line => line.size <= 72)
  expect lines[..lines.size - 1].all(line => line.ends_with(`\`))
}

// Returns the words of each command. As in a shell, only a backslash carries one over a line's end.
fn commands_in(text: Str) -> List<List<Text>> {
  text.replace("\\\n", "")
    .lines()
    .filter(line => line.starts_with("  mirrors "))
    .map(line => { shlex.split(line) else panic("a quote is left open") })
}

fn order_asked_by(words: [Text]) -> Order {
  given = cli.parse<Options>("mirrors", words[1..].map(word => word[..]))
  expect given.seed is not none
  given.job().order
}

// What an order's command would be on a page of any width.
fn on_one_line(order: Order) -> Text {
  seed = "--seed {order.seed}"
  line = "  mirrors " + match order.request {
    :even(count, from, to) => "-n {count} --from {from.name} --to {to.name} {seed}"
    :mixed(mix) => "--mix {mix} {seed}"
    :weekly(mix, week) => "--mix {mix} {seed} --week {week.number} --used {week.used}"
  }

  title = order.title else return line
  line + " --title '" + title.replace("'", `'\''`) + "'"
}

// Three of these are within a level's limit, so next week's command isn't refused.
type Third = Int where 0 <= it <= 33_333

fn mix_of(shares: [Third; 5]) -> Mix {
  var mix = Mix {}
  for at, share in shares { mix.shares[at] = share }
  mix
}

test "each command on page 2 asks for the booklet that it promises, on one line if it fits" (
  count: Count,
  levels: [Level; 2],
  shares: [Third; 5],
  used: [Third; 5],
  number: WeekNumber,
  size: TitleSize,
  drawn: [Printable?; 28],
) {
  set_time_limit(120s)
  rising = levels.sorted_by(level => Int(level))
  var mix = mix_of(shares)
  if mix == Mix {} { mix.shares[0] = 1 }
  requests = [
    Request.even(count, rising[0], rising[1]),
    Request.mixed(mix),
    Request.weekly(mix, Week { number, used: mix_of(used) }),
  ]
  title = each<Title?>(none, title_from(size, drawn))

  // Seeds of every length move the end of the line across the margin a column at a time.
  var seed = u64.max_value()
  while seed > 0 {
    for request in requests {
      order = Order { request, seed, title }
      var promised: List<Order> = [order]
      if order.next_week() is some(next) { promised.push(next) }
      page = sections(order, pages.rule_with(order.label(), order.title))[1].text
      commands = commands_in(page)
      expect commands.size == promised.size
      for at, words in commands {
        expect order_asked_by(words) == promised[at]
        line = on_one_line(promised[at])
        expect page.lines().has(line) == (line.size <= 72)
      }
    }

    seed /= 10
  }
}
