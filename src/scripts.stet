// Packs all that a booklet says about a puzzle's clues and hints into about 150 bytes.
//
// A script has the number of clues, and then each one's entry, exit and bounces. Each hint follows:
// the squares that it settles in eight bytes, a byte with a bit for each route that it crosses out,
// and a listing for its beam. If any route is crossed out, there's a listing for the other beam
// too. A listing is a byte with the beam and the number of routes, and then every route's bounces.
import ./beams { Clue }
import ./grid { Direction, Gate, Side, Squares }
import ./hints { Choices, Hint }

pub type Script { bytes: List<u8> }

// A beam's routes. `squares` has the bounces of the first in order, then those of the next.
pub data Listing { beam: Size, entry: Gate, bounces: Size, count: Size, squares: [u8] }

pub inline fn Listing.route(self, at: Size) -> [u8] { @squares[at * @bounces..(at + 1) * @bounces] }

// A hint, as it's told. `blocked` has a bit for each of the routes that leave `other` none.
pub data Told { settles: Squares, blocked: u8, routes: Listing, other: Listing? }

const clue_size = 3

pub fn Script.new(side: Side, clues: [Clue], steps: [Hint]) -> Script {
  var bytes = List<u8>()
  bytes.reserve(1 + clue_size * clues.size + steps.sum(hint => size_of(clues, hint)))
  bytes.push(u8(clues.size))
  for clue in clues {
    bytes.extend([byte_of(clue.entry), byte_of(clue.exit), u8(clue.bounces)])
  }

  for hint in steps {
    bytes.put_le64(hint.after.settled & ~hint.before.settled)
    bytes.push(hint.blocked())
    add_listing(edit bytes, side, clues, hint.choices)
    if hint.other is some(other) {
      if hint.blocked() == 0 { panic("a hint names a second beam that makes no difference") }
      add_listing(edit bytes, side, clues, other)
    }
  }

  Script { bytes }
}

fn size_of(clues: [Clue], hint: Hint) -> Int {
  9
    + listing_size(clues, hint.choices)
    + (hint.other.map(other => listing_size(clues, other)) else 0)
}

fn listing_size(clues: [Clue], choices: Choices) -> Int {
  1 + choices.routes.all.size * clues[choices.beam].bounces
}

inline fn add_listing(edit bytes: List<u8>, side: Side, clues: [Clue], choices: Choices) {
  require choices.beam < 16

  bytes.push(u8(choices.beam + 16 * choices.routes.all.size))
  for route in choices.routes.all {
    _ = beams.follow(side, route.layout, clues[choices.beam].entry, edit bytes)
  }
}

inline fn byte_of(gate: Gate) -> u8 { u8(8 * Int(gate.edge) + gate.line) }
inline fn gate_of(byte: u8) -> Gate { Gate { edge: Direction.all[byte / 8], line: byte % 8 } }

inline fn Script.clue(self, beam: Size) -> Clue {
  packed = @bytes[1 + clue_size * beam..][..clue_size]
  Clue { entry: gate_of(packed[0]), exit: gate_of(packed[1]), bounces: packed[2] }
}

pub fn Script.clues(self) -> List<Clue> { List.filled_by(@bytes[0], beam => @clue(beam)) }

// Visits each hint in order, with its place among them.
pub inline fn Script.for_each_hint(self, visit: fn(Size, Told)) {
  var at = 1 + clue_size * Int(@bytes[0]), step = 0
  while at < @bytes.size {
    (settles, blocked) = (@bytes.load_le64(at), @bytes[at + 8])
    routes = @listing_at(at + 9)
    at += 10 + routes.squares.size
    other = if blocked != 0 { @listing_at(at) } else { none }
    if other is some(listing) { at += 1 + listing.squares.size }
    visit(step, Told { settles, blocked, routes, other })
    step += 1
  }
}

inline fn Script.listing_at(self, at: Int) -> Listing {
  (beam, count) = (Int(@bytes[at] % 16), Int(@bytes[at] / 16))
  clue = @clue(beam)
  squares = @bytes[at + 1..][..count * clue.bounces]
  Listing { beam, entry: clue.entry, bounces: clue.bounces, count, squares }
}
