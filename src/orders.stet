// All that decides what a booklet says, and the command that asks for it.
import ./levels { Level }
import ./mixes { Count, Mix }

pub type Request = even(count: Count, from: Level, to: Level) | mixed(Mix)

pub data Order { request: Request, seed: u64 }

pub fn Order.mix(self) -> Mix {
  match @request {
    :even(count, from, to) => Mix.even(count, from, to)
    :mixed(mix) => mix
  }
}

// The options that print this booklet, each with its value.
pub fn Order.options(self) -> List<Text> {
  seed = "--seed {@seed}"
  match @request {
    :even(count, from, to) => ["-n {count}", "--from {from.name}", "--to {to.name}", seed]
    :mixed(mix) => ["--mix {mix}", seed]
  }
}
