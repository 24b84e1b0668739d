import shlex
import server/scenarios { run_command }
import ./commands { commands_in }
import ./main { with_tool }

// Most of these mean something to a shell, or look like an option.
pub const awkward_titles: List<Text> = [
  "C Wing Puzzle Circle",
  "x",
  "Jo's  circle",
  `"$HOME" \ {1} #!*;`,
  "'".repeat(28),
  "-=C Wing=-",
  "--",
  "--help",
  "--title",
  "--week",
  "--mix=1",
]

test "a title is on every page of this week and of the next" with scenarios {
  title = each(awkward_titles)
  with_tool(() => {
    first = run_command("--title {shlex.quote(title)} --mix 1,0,0,0,0 --week 1")
    next = run_command(commands_in(first.stdout).next_week else panic("week 1 has a next"))
    for page in first.stdout.split('\x0c').list() + next.stdout.split('\x0c').list() {
      expect page.lines()[1].ends_with("= {title} ==")
    }
  })
}
