// A number of puzzles for each level, which is written as 4,3,0,1,0.
import ./levels { Level }

pub type Count = Int where it >= 1
pub type Share = Int where it >= 0

pub data Mix { shares: [Share; 5] = [0; 5] }

Mix is Shown {
  fn text(self) -> Text { @shares.map(share => "{share}").join(",") }
}

pub Mix is FromText {
  misfit = "must be five whole numbers with commas between them, as in 4,3,0,1,0"

  fn read(text: Str) -> Mix? {
    numbers = text.split(',').list()
    if numbers.size != Level.all.size { return none }
    var mix = Mix {}
    for at, digits in numbers { mix.shares[at] = try Share.of(try digits.parse_digits(10)) }
    mix
  }
}

pub fn Mix.at(self, level: Level) -> Share { @shares[Int(level)] }

pub fn Mix.plus(self, other: Mix) -> Mix {
  claim every level: Level { result.at(level) == @at(level) + other.at(level) }

  var total = self
  for at, share in other.shares { total.shares[at] += share }
  total
}

// Shares the count evenly among these levels. The easier ones get any that are left over.
pub fn Mix.even(count: Count, from: Level, to: Level) -> Mix {
  require Int(from) <= Int(to)
  claim result.shares.sum() == count

  var mix = Mix {}, left: Int = count
  end = Int(to) + 1
  for at in Int(from)..end {
    mix.shares[at] = left.ceil_div(end - at)
    left -= mix.shares[at]
  }

  mix
}
