// All that decides what a booklet says.
import ./levels { Level }
import ./mixes { Count, Mix }
import ./titles { Title }

pub type WeekNumber = Int where 1 <= it <= 999

// `used` counts the puzzles that the earlier weeks took.
pub data Week { number: WeekNumber, used: Mix }

pub type Request = even(count: Count, from: Level, to: Level) | mixed(Mix) | weekly(Mix, Week)

pub data Order { request: Request, seed: u64, title: Title? = none }

pub fn Order.mix(self) -> Mix {
  match @request {
    :even(count, from, to) => Mix.even(count, from, to)
    :mixed(mix) | :weekly(mix, _) => mix
  }
}

pub fn Order.week(self) -> Week? {
  if @request is :weekly(_, week) { week } else { none }
}

pub fn Order.used(self) -> Mix { @week()?.used else Mix {} }

// Whether a later week takes its puzzles from the top of the seed's lists, as week 1 does.
pub fn Order.starts_again(self) -> Bool {
  @week() is some(week) and week.number > 1 and week.used == Mix {}
}

// Returns none after the last week, and for a booklet that isn't one of a series.
pub fn Order.next_week(self) -> Order? {
  claim (result is not none) == (@week() is some(this) and this.number < 999)
  claim if result is some(next) { next.title == @title }

  :weekly(mix, week) = @request else return none
  next = Week { number: try WeekNumber.of(week.number + 1), used: week.used.plus(mix) }
  Order { ..self, request: :weekly(mix, next) }
}

// Whether each order is the last one's next week, apart from its mix.
pub spec fn is_series(weeks: [Order]) -> Bool {
  every at in 1..weeks.size {
    weeks[at - 1].next_week() is some(next)
      and weeks[at].seed == next.seed
      and weeks[at].week() == next.week()
  }
}

// A week counts as used all that any earlier week took.
pub proof fn counts_as_used(weeks: [Order], i: Size, j: Size, level: Level) {
  require is_series(weeks), i < j < weeks.size
  decreases j
  claim weeks[j].seed == weeks[i].seed
  claim weeks[j].used().at(level) >= weeks[i].used().at(level) + weeks[i].mix().at(level)

  if i < j - 1 { counts_as_used(weeks, i, j - 1, level) }
}

// What each page says, so that loose copies from different weeks can be told apart.
pub fn Order.label(self) -> Text? { @week().map(week => "Week {week.number}, seed {@seed}") }
