// All that decides what a booklet says, and the command that asks for it.
import ./levels { Level }
import ./mixes { Count, Mix }

pub type WeekNumber = Int where 1 <= it <= 999

// `used` counts the puzzles that the earlier weeks took.
pub data Week { number: WeekNumber, used: Mix }

pub type Request = even(count: Count, from: Level, to: Level) | mixed(Mix) | weekly(Mix, Week)

pub data Order { request: Request, seed: u64 }

pub fn Order.mix(self) -> Mix {
  match @request {
    :even(count, from, to) => Mix.even(count, from, to)
    :mixed(mix) | :weekly(mix, _) => mix
  }
}

pub fn Order.week(self) -> Week? {
  if @request is :weekly(_, week) { week } else { none }
}

pub fn Order.used(self) -> Mix { @week()?.used else Mix {} }

// Returns none after the last week, and for a booklet that isn't one of a series.
pub fn Order.next_week(self) -> Order? {
  :weekly(mix, week) = @request else return none
  next = Week { number: try WeekNumber.of(week.number + 1), used: week.used.plus(mix) }
  Order { request: :weekly(mix, next), seed: @seed }
}

// What each page says, so that loose copies from different weeks can be told apart.
pub fn Order.label(self) -> Text? { @week().map(week => "Week {week.number}, seed {@seed}") }

// The options that print this booklet, each with its value.
pub fn Order.options(self) -> List<Text> {
  seed = "--seed {@seed}"
  match @request {
    :even(count, from, to) => ["-n {count}", "--from {from.name}", "--to {to.name}", seed]
    :mixed(mix) => ["--mix {mix}", seed]
    :weekly(mix, week) => ["--mix {mix}", seed, "--week {week.number}", "--used {week.used}"]
  }
}
