// Writes the command that prints a booklet, so that it fits on page 2 and runs in a shell.
import ./orders { Order }
import ./pages { Paragraph }

const indent = "    "
const continues = ` \`

// A long command is broken before an option.
pub fn command_for(order: Order) -> Paragraph {
  options = options_for(order)
  var lines: List<Text> = ["  mirrors"]
  for at, option in options {
    room = pages.width - if at == options.size - 1 { 0 } else { continues.size }
    edit line = lines[lines.size - 1]
    if line.size + 1 + option.text().size <= room {
      line.add(" {option.text()}")
    } else {
      line.add(continues)
      lines.extend(option.own_lines())
    }
  }

  Paragraph.of(lines)
}

data Option { name: Text, value: Text, is_quoted: Bool = false }

fn options_for(order: Order) -> List<Option> {
  var options: List<Option> = match order.request {
    :even(count, from, to) => [
      bare("-n", "{count}"),
      bare("--from", from.name),
      bare("--to", to.name),
    ]
    :mixed(mix) | :weekly(mix, _) => [bare("--mix", "{mix}")]
  }

  options.push(bare("--seed", "{order.seed}"))
  if order.week() is some(week) {
    options.extend([bare("--week", "{week.number}"), bare("--used", "{week.used}")])
  }

  if order.title is some(title) {
    options.push(Option { name: "--title", value: title, is_quoted: true })
  }

  options
}

fn bare(name: Str, value: Str) -> Option { Option { name, value } }

fn Option.text(self) -> Text { "{@name} {if @is_quoted { quoted(@value) } else { @value }}" }

// The lines for an option that doesn't fit after the one before it.
fn Option.own_lines(self) -> List<Text> {
  line = indent + @text()
  if line.size <= pages.width { return [line] }

  // A title with many apostrophes can outgrow its own line, but half of it can't. The second half
  // isn't indented, since a shell would take a space for the end of the title.
  half = @value.size / 2
  ["{indent}{@name} {quoted(@value[..half])}\\", quoted(@value[half..])]
}

// Puts text in single quotes. An apostrophe has to go outside them.
fn quoted(text: Str) -> Text { "'" + text.replace("'", `'\''`) + "'" }
