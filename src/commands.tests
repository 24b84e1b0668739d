// The commands on page 2. test/commands.sh also pastes some into a real shell.
import cli
import shlex
import server/scenarios { run_command }
import ./introduction
import ./levels { Level }
import ./main { with_tool }
import ./mixes { Count, Mix }
import ./options { Options }
import ./orders { Request, Week, WeekNumber }
import ./samples { widest_mix }
import ./titles { Title, awkward_titles }

// The arguments of the command for printing a booklet again, and of the one for next week's.
pub data Commands { again: Text, next_week: Text? }

pub fn commands_in(booklet: Str) -> Commands {
  // As in a shell, only a backslash carries a command over a line's end.
  lines = booklet.replace("\\\n", "").lines()
  again = arguments_under("TO PRINT THIS BOOKLET AGAIN", lines) else panic("there's no command")
  next_week = arguments_under("TO PRINT NEXT WEEK'S BOOKLET", lines)
  expect lines.count(line => line.starts_with("  mirrors ")) == 1 + Int(next_week is not none)
  Commands { again, next_week }
}

fn arguments_under(heading: Str, lines: [Str]) -> Str? {
  at = try lines.find(heading)
  lines[at + 1].strip_prefix("  mirrors ")
}

// Which commands page 2 has.

test "a mix's page 2 ends with its command" with scenarios {
  with_tool(() => {
    result = run_command("--seed 7 --mix 2,0,1,0,0")
    expect result.stdout.contains("AGAIN\n  mirrors --mix 2,0,1,0,0 --seed 7\n\x0c")
  })
}

test "a week's page 2 ends with its own command and the next week's" with scenarios {
  ending = """
    TO PRINT THIS BOOKLET AGAIN
      mirrors --mix 1,0,1,0,0 --seed 7 --week 2 --used 2,2,1,0,0

    TO PRINT NEXT WEEK'S BOOKLET
      mirrors --mix 1,0,1,0,0 --seed 7 --week 3 --used 3,2,2,0,0
      You may change the numbers after --mix. Keep the rest.
    """
  with_tool(() => {
    result = run_command("--mix 1,0,1,0,0 --seed 7 --week 2 --used 2,2,1,0,0")
    expect result.stdout.contains("\n\n{ending}\n\x0cPUZZLES")
    expect result.stdout.contains("PUZZLE 1\nBeginner, difficulty 9. Find 4 mirrors.\n")
    expect result.stdout.contains("PUZZLE 2\nMedium, difficulty 40. Find 11 mirrors.\n")
  })
}

test "week 999 has no next week" with scenarios {
  with_tool(() => {
    before = run_command("-n 1 --seed 7 --week 998 --used 5,0,0,0,0").stdout
    last = run_command(commands_in(before).next_week else panic("week 998 has a next")).stdout
    expect last.contains(
      "AGAIN\n  mirrors --mix 1,0,0,0,0 --seed 7 --week 999 --used 6,0,0,0,0\n\x0c"
    )
  })
}

// How a command is broken into lines.

test "a command is broken before an option, and only if it's too long" {
  expect command_for(Order { request: :mixed(widest_mix), seed: 123456789012345 }).text
    == "  mirrors --mix {widest_mix} \\\n    --seed 123456789012345\n"
  full_line = command_for(Order { request: :mixed(widest_mix), seed: 12345678901234 }).text
  expect full_line == "  mirrors --mix {widest_mix} --seed 12345678901234\n"
    and full_line.size == 72 + 1
}

test "a command with -n is broken in the same way" {
  full_line = Order { request: :even(10, :beginner, :beginner), seed: 1234567890123456789 }
  expect command_for(full_line).text
    == "  mirrors -n 10 --from beginner --to beginner --seed 1234567890123456789\n"

  count = each(10, 100, 1000)
  order = Order { request: :even(count, :beginner, :beginner), seed: u64.max_value() }
  expect command_for(order).text
    == "  mirrors -n {count} --from beginner --to beginner \\\n    --seed 18446744073709551615\n"
}

test "a command ends with the title, and one with -n is then broken before an option" {
  order = Order { request: :even(1, :easy, :easy), seed: 7, title: "Maths" }
  expect command_for(order).text
    == "  mirrors -n 1 --from easy --to easy --seed 7 --title 'Maths'\n"
  expect command_for(Order { ..order, title: "Jo's Puzzle Circle" }).text
    == "  mirrors -n 1 --from easy --to easy --seed 7 \\\n    --title 'Jo'\\''s Puzzle Circle'\n"
}

test "a title is only quoted in halves if it's too long for its own line" {
  order = Order { request: :mixed(widest_mix), seed: 7, title: "'".repeat(10) + "a".repeat(18) }
  apostrophe = `'\''`
  expect command_for(order).lines()[1..]
    == ["    --title '{apostrophe.repeat(10)}{"a".repeat(18)}'"]
  expect command_for(Order { ..order, title: "'".repeat(11) + "a".repeat(17) }).lines()[1..]
    == ["    --title '{apostrophe.repeat(11)}aaa'\\", "'{"a".repeat(14)}'"]
}

// What a command asks for when it's read back.

type TitleSize = Int where 1 <= it <= 28
type Printable = u8 where ' ' <= it <= '~'

// About half of the characters are apostrophes, and a space at either end becomes a backslash.
fn title_from(size: TitleSize, drawn: [Printable?; 28]) -> Title {
  var title = ""
  for at, choice in drawn[..size] {
    byte = choice else '\''
    title.push(if byte == ' ' and (at == 0 or at == size - 1) { '\\' } else { byte })
  }

  title
}

test "a shell reads any title back from a command, after the usual options" (
  size: TitleSize,
  drawn: [Printable?; 28],
  seed: u64,
) {
  request = each(
    Request.even(10, :beginner, :expert),
    Request.mixed(widest_mix),
    Request.weekly(widest_mix, Week { number: 998, used: widest_mix }),
  )
  (order, title) = (Order { request, seed }, title_from(size, drawn))
  printed = command_for(Order { ..order, title }).text
  usual = command_for(order).text.words().filter(word => word != `\`).map(word => "{word}")
  expect shlex.split(printed) == usual + ["--title", title]

  lines = printed.lines()
  expect lines.all(line => line.size <= 72)
  expect lines[..lines.size - 1].all(line => line.ends_with(`\`))
}

fn order_asked_by(arguments: Str) -> Order {
  words = shlex.split(arguments) else panic("a quote is left open")
  given = cli.parse<Options>("mirrors", words.map(word => word[..]))
  expect given.seed is not none
  given.job().order
}

// What an order's command would be on a page of any width.
fn on_one_line(order: Order) -> Text {
  seed = "--seed {order.seed}"
  line = "  mirrors " + match order.request {
    :even(count, from, to) => "-n {count} --from {from.name} --to {to.name} {seed}"
    :mixed(mix) => "--mix {mix} {seed}"
    :weekly(mix, week) => "--mix {mix} {seed} --week {week.number} --used {week.used}"
  }

  title = order.title else return line
  line + " --title '" + title.replace("'", `'\''`) + "'"
}

fn check_one_line_if_it_fits(order: Order, page: Str) {
  line = on_one_line(order)
  expect page.lines().has(line) == (line.size <= 72)
}

// Three of these are within a level's limit, so next week's command isn't refused.
type Third = Int where 0 <= it <= 33_333

fn mix_of(shares: [Third; 5]) -> Mix {
  var mix = Mix {}
  for at, share in shares { mix.shares[at] = share }
  mix
}

test "each command on page 2 asks for the booklet that it promises, on one line if it fits" (
  count: Count,
  levels: [Level; 2],
  shares: [Third; 5],
  used: [Third; 5],
  number: WeekNumber,
  size: TitleSize,
  drawn: [Printable?; 28],
) {
  set_time_limit(120s)
  rising = levels.sorted_by(level => Int(level))
  var mix = mix_of(shares)
  if mix == Mix {} { mix.shares[0] = 1 }
  requests = [
    Request.even(count, rising[0], rising[1]),
    Request.mixed(mix),
    Request.weekly(mix, Week { number, used: mix_of(used) }),
  ]
  title = each<Title?>(none, title_from(size, drawn))

  // Seeds of every length move the end of the line across the margin a column at a time.
  var seed = u64.max_value()
  while seed > 0 {
    for request in requests {
      order = Order { request, seed, title }
      opening = introduction.whole(order, pages.rule_with(order.label(), title))
      page = opening.text.split('\x0c').list()[1]
      Commands { again, next_week } = commands_in(page)
      expect order_asked_by(again) == order
      expect next_week.map(arguments => order_asked_by(arguments)) == order.next_week()
      check_one_line_if_it_fits(order, page)
      if order.next_week() is some(next) { check_one_line_if_it_fits(next, page) }
    }

    seed /= 10
  }
}

// The test above starts from orders. This one runs the program, mostly with a seed that it chose.
test "the command for printing a booklet again prints that very booklet" with scenarios {
  untitled: List<Text> = [
    "-n 1 --from easy",
    "--mix 0,2,0,1,0",
    "-n 3 --from easy --to medium --week 1",
    "--mix 1,0,0,0,0 --week 1 --seed 7 --used 3,0,0,0,0",
    "--mix 1,0,0,0,0 --week 998 --seed 18446744073709551615 --used 4,100000,100000,0,100000",
  ]
  titled = awkward_titles.map(title => "--title {shlex.quote(title)} --mix 1,0,0,0,0 --week 1")
  arguments = each(untitled + titled)
  with_tool(() => {
    first = run_command(arguments)
    expect first.exit_code == 0 and run_command(commands_in(first.stdout).again) == first
  })
}
