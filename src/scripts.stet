// Packs all that a booklet says about a puzzle's clues and hints into about 150 bytes.
//
// A script has the number of clues, and then each one's entry, exit and bounces. Each hint follows:
// the squares that it settles in eight bytes, a byte with a bit for each route that it crosses out,
// and a listing for its beam. If any route is crossed out, there's a listing for the other beam
// too. A listing is a byte with the beam and the number of routes, and then every route's bounces.
part proofs/scripts

import ./beams { Clue }
import ./grid { Direction, Gate, Side, Squares }
import ./hints { Choices, Hint }
import ./marks { Marks }
import ./proofs/pencil
import ./routes
import ./rules

pub type Script { bytes: List<u8> }

// A beam's routes. `squares` has the bounces of the first in order, then those of the next.
pub data Listing { beam: Size, entry: Gate, bounces: Size, count: Nibble, squares: [u8] }

pub type Nibble = Int where 0 <= it < 16

pub inline fn Listing.route(self, at: Size) -> [u8] {
  claim @has_route(at, result)

  @squares[at * @bounces..(at + 1) * @bounces]
}

// A hint, as it's told. `blocked` has a bit for each of the routes that leave `other` none.
pub data Told { settles: Squares, blocked: u8, routes: Listing, other: Listing? }

const clue_size = 3

// Whether this has just the beam and the routes of `choices`, each as the bounces that the rules
// give it.
pub spec fn Listing.lists(self, side: Side, clues: [Clue], choices: Choices) -> Bool {
  opaque

  clue = clues.get(choices.beam) else return false
  @beam == choices.beam
    and @entry == clue.entry
    and @bounces == clue.bounces
    and @count == choices.routes.all.size
    and every at, route in choices.routes.all {
      @has_route(at, rules.bounces_of(side, route.layout, clue))
    }
}

pub spec fn Listing.has_route(self, at: Int, path: [u8]) -> Bool {
  opaque

  (start, end) = (at * @bounces, (at + 1) * @bounces)
  0 <= start <= end <= @squares.size and @squares[start..end] == path
}

pub spec fn Told.tells(self, side: Side, clues: [Clue], hint: Hint) -> Bool {
  opaque

  @settles == hint.after.settled & ~hint.before.settled
    and hint.crosses_out(@blocked)
    and @routes.lists(side, clues, hint.choices)
    and if hint.other is some(choices) {
      @other is some(listing) and listing.lists(side, clues, choices)
    } else {
      @other is none
    }
}

pub fn Script.new(side: Side, clues: [Clue], steps: [Hint]) -> Script {
  proved require every hint in steps { hint.follows(side, clues) }

  // The clues and the hints come out as they went in.
  claim result.shown() == clues
  claim tell_all(side, clues, result.told(), steps)

  var bytes = List<u8>()
  bytes.reserve(1 + clue_size * clues.size + steps.sum(hint => size_of(clues, hint)))
  add_clues(edit bytes, clues)
  for at, hint in steps {
    // The bytes read back as the hints so far.
    invariant is_script_of(side, clues, steps[..at], bytes)

    spec before = bytes
    add_hint(edit bytes, side, clues, hint)
    proof reads_one_more(side, clues, steps, at, before, bytes)
  }

  proof reads_the_clues(clues, bytes)
  Script { bytes }
}

pub spec fn tell_all(side: Side, clues: [Clue], told: [Told], steps: [Hint]) -> Bool {
  told.size == steps.size and every at, hint in steps { told[at].tells(side, clues, hint) }
}

inline fn add_clues(edit bytes: List<u8>, clues: [Clue]) {
  proved require bytes.size == 0
  claim bytes.size == 1 + clue_size * clues.size and starts_with_clues(bytes, clues)

  bytes.push(u8(clues.size))
  for clue in clues {
    bytes.extend([pack_gate(clue.entry), pack_gate(clue.exit), u8(clue.bounces)])
  }
}

inline fn add_hint(edit bytes: List<u8>, side: Side, clues: [Clue], hint: Hint) {
  proved require hint.follows(side, clues)
  claim (old bytes).is_prefix_of(bytes) and is_hint(side, clues, hint, bytes[old bytes.size..])

  spec start = bytes
  blocked = hint.blocked()
  bytes.put_le64(hint.after.settled & ~hint.before.settled)
  bytes.push(blocked)
  spec head = bytes[start.size..]
  proof routes_fit(side, clues, hint.choices, hint.before)
  add_listing(edit bytes, side, clues, hint.choices)
  if hint.other is some(other) {
    if blocked == 0 { panic("a hint names a second beam that makes no difference") }
    add_listing(edit bytes, side, clues, other)
  }

  proof hint_reads_back(side, clues, hint, head)
}

fn size_of(clues: [Clue], hint: Hint) -> Int {
  9
    + listing_size(clues, hint.choices)
    + (hint.other.map(other => listing_size(clues, other)) else 0)
}

fn listing_size(clues: [Clue], choices: Choices) -> Int {
  1 + choices.routes.all.size * clues[choices.beam].bounces
}

inline fn add_listing(edit bytes: List<u8>, side: Side, clues: [Clue], choices: Choices) {
  require choices.beam < 16
  proved require all_fit(side, clues, choices)
  claim is_small(choices) and bytes == old bytes + listing_bytes(side, clues, choices)

  bytes.push(u8(choices.beam + 16 * choices.routes.all.size))
  for route in choices.routes.all {
    _ = beams.follow(side, route.layout, clues[choices.beam].entry, edit bytes)
  }
}

inline fn pack_gate(gate: Gate) -> u8 { u8(8 * Int(gate.edge) + gate.line) }
inline fn unpack_gate(byte: u8) -> Gate { Gate { edge: Direction.all[byte / 8], line: byte % 8 } }

inline fn clue_at(bytes: [u8], beam: Size) -> Clue {
  require beam < bytes[0]
  claim result == clue_in(bytes, beam)

  packed = bytes[1 + clue_size * beam..][..clue_size]
  Clue { entry: unpack_gate(packed[0]), exit: unpack_gate(packed[1]), bounces: packed[2] }
}

// What `clues` and `hints` read from a script.
pub spec fn Script.shown(self) -> [Clue] { clues_in(@bytes) }
pub spec fn Script.told(self) -> [Told] { hints_from(@bytes, 1 + clue_size * @shown().size) }

pub fn Script.clues(self) -> List<Clue> {
  claim result == @shown()

  List.filled_by(@bytes[0], beam => clue_at(@bytes, beam))
}

// Reads a script's hints in order.
pub type Reader { bytes: [u8], at: Size }

pub inline fn Script.hints(self) -> Reader {
  claim result.remaining() == @told()

  Reader { bytes: @bytes, at: 1 + clue_size * Int(@bytes[0]) }
}

pub spec fn Reader.remaining(self) -> [Told] { hints_from(@bytes, @at) }

pub Reader is Iterator {
  inline fn next(edit self) -> Told? {
    claim (old self).remaining() == if result is some(told) { [told] + @remaining() } else { [] }

    if @at >= @bytes.size { return none }
    spec start = @at
    (settles, blocked) = (@bytes.load_le64(@at), @bytes[@at + 8])
    own = listing_at(@bytes, @at + 9)
    @at += 10 + own.squares.size
    other = if blocked != 0 { listing_at(@bytes, @at) } else { none }
    if other is some(listing) { @at += 1 + listing.squares.size }
    proof reads_a_hint(@bytes, start, Told { settles, blocked, routes: own, other })
    Told { settles, blocked, routes: own, other }
  }
}

inline fn listing_at(bytes: [u8], at: Size) -> Listing {
  claim at < bytes.size and listing_in(clues_in(bytes), bytes[at..]) == result

  (beam, count) = (Int(bytes[at] % 16), Int(bytes[at] / 16))
  clue = clue_at(bytes, beam)
  squares = bytes[at + 1..][..count * clue.bounces]
  Listing { beam, entry: clue.entry, bounces: clue.bounces, count, squares }
}
