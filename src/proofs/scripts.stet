// A script's format in both directions, and the lemmas that one undoes the other.
part of scripts

spec fn byte_in(bytes: [u8], at: Int) -> u8 { bytes.get(at) else 0 }
spec fn gate_in(byte: u8) -> Gate { Gate { edge: Direction.all[byte / 8 % 4], line: byte % 8 } }

spec fn clue_in(bytes: [u8], beam: Int) -> Clue {
  opaque

  claim result.bounces < 256

  at = 1 + clue_size * beam
  (entry, exit) = (gate_in(byte_in(bytes, at)), gate_in(byte_in(bytes, at + 1)))
  Clue { entry, exit, bounces: byte_in(bytes, at + 2) }
}

spec fn clues_in(bytes: [u8]) -> [Clue] {
  opaque

  claim result.size == byte_in(bytes, 0)
  claim every beam, clue in result { clue == clue_in(bytes, beam) }

  range_list(0, byte_in(bytes, 0)).map(beam => clue_in(bytes, beam))
}

spec fn has_clue(bytes: [u8], beam: Int, clue: Clue) -> Bool {
  at = 1 + clue_size * beam
  0 <= at
    and at + 2 < bytes.size
    and bytes[at] == pack_gate(clue.entry)
    and bytes[at + 1] == pack_gate(clue.exit)
    and bytes[at + 2] == clue.bounces
}

spec fn starts_with_clues(bytes: [u8], clues: [Clue]) -> Bool {
  opaque

  bytes.size > 0
    and bytes[0] == clues.size
    and every beam, clue in clues { has_clue(bytes, beam, clue) }
}

proof fn reads_the_clues(clues: [Clue], bytes: [u8]) {
  require starts_with_clues(bytes, clues)
  claim clues_in(bytes) == clues
}

// These read the listing or the hint that the bytes begin with.
spec fn listing_in(clues: [Clue], bytes: [u8]) -> Listing? {
  opaque

  claim if result is some(listing) { listing.squares.size < bytes.size and listing.count < 16 }

  first = try bytes.first()
  (beam, count) = (first % 16, first / 16)
  clue = try clues.get(beam)
  size = Int(count) * clue.bounces
  if size >= bytes.size or size > longest_list { return none }
  Listing { beam, entry: clue.entry, bounces: clue.bounces, count, squares: bytes[1..1 + size] }
}

// A proof's lists can be any size, but those in a Listing can't.
const longest_list = 1 << 48

spec fn word_of(bytes: [u8]) -> u64 {
  require bytes.size >= 8

  bytes[..8].load_le64(0)
}

spec fn hint_in(clues: [Clue], bytes: [u8]) -> Told? {
  opaque

  claim if result is some(told) { told.size() <= bytes.size }

  if bytes.size < 9 { return none }
  own = try listing_in(clues, bytes[9..])
  told = Told { settles: word_of(bytes), blocked: bytes[8], routes: own, other: none }
  if told.blocked == 0 { return told }
  Told { ..told, other: try listing_in(clues, bytes[10 + own.squares.size..]) }
}

spec fn Told.size(self) -> Int {
  10 + @routes.squares.size + if @other is some(listing) { 1 + listing.squares.size } else { 0 }
}

spec fn hints_in(clues: [Clue], bytes: [u8]) -> [Told] {
  opaque

  decreases bytes.size

  told = hint_in(clues, bytes) else return []
  [told] + hints_in(clues, bytes[told.size()..])
}

spec fn hints_from(bytes: [u8], at: Int) -> [Told] {
  if 0 <= at <= bytes.size { hints_in(clues_in(bytes), bytes[at..]) } else { [] }
}

proof fn reads_a_hint(bytes: [u8], at: Size, told: Told) {
  spec clues = clues_in(bytes)
  spec second = at + 10 + told.routes.squares.size

  require at + 9 <= bytes.size, told.settles == bytes.load_le64(at), told.blocked == bytes[at + 8]
  require listing_in(clues, bytes[at + 9..]) == told.routes
  require (told.other is none) == (told.blocked == 0)
  require told.other is none
    or (second <= bytes.size and listing_in(clues, bytes[second..]) == told.other)

  claim hints_from(bytes, at) == [told] + hints_from(bytes, at + told.size())
}

// Whether the bytes are whole hints, with nothing left over.
spec fn is_whole(clues: [Clue], bytes: [u8]) -> Bool {
  opaque

  decreases bytes.size

  told = hint_in(clues, bytes) else return bytes.size == 0
  is_whole(clues, bytes[told.size()..])
}

proof fn hint_ignores_the_rest(clues: [Clue], bytes: [u8], rest: [u8], told: Told) {
  require hint_in(clues, bytes) == told
  claim hint_in(clues, bytes + rest) == told
}

proof fn hints_join(clues: [Clue], bytes: [u8], rest: [u8]) {
  require is_whole(clues, bytes)
  decreases bytes.size
  claim hints_in(clues, bytes + rest) == hints_in(clues, bytes) + hints_in(clues, rest)
  claim is_whole(clues, bytes + rest) == is_whole(clues, rest)

  if hint_in(clues, bytes) is some(told) {
    hint_ignores_the_rest(clues, bytes, rest, told)
    hints_join(clues, bytes[told.size()..], rest)
  }
}

// Whether the bytes read as this one hint.
spec fn is_hint(side: Side, clues: [Clue], hint: Hint, bytes: [u8]) -> Bool {
  opaque

  hint_in(clues, bytes) is some(told)
    and told.size() == bytes.size
    and told.tells(side, clues, hint)
}

spec fn is_script_of(side: Side, clues: [Clue], steps: [Hint], bytes: [u8]) -> Bool {
  start = 1 + clue_size * clues.size
  starts_with_clues(bytes, clues)
    and start <= bytes.size
    and is_whole(clues, bytes[start..])
    and tell_all(side, clues, hints_in(clues, bytes[start..]), steps)
}

proof fn reads_one_more(
  side: Side,
  clues: [Clue],
  steps: [Hint],
  at: Size,
  before: [u8],
  bytes: [u8],
) {
  require at < steps.size, is_script_of(side, clues, steps[..at], before)
  require before.is_prefix_of(bytes), is_hint(side, clues, steps[at], bytes[before.size..])
  claim is_script_of(side, clues, steps[..at + 1], bytes)

  (start, added) = (1 + clue_size * clues.size, bytes[before.size..])
  keeps_the_clues(clues, before, bytes)
  hints_join(clues, before[start..], added)
}

proof fn keeps_the_clues(clues: [Clue], before: [u8], bytes: [u8]) {
  require before.is_prefix_of(bytes), starts_with_clues(before, clues)
  claim starts_with_clues(bytes, clues)
}

// The bounces of the first `count` routes.
spec fn paths(side: Side, clue: Clue, all: [Marks], count: Int) -> [u8] {
  if not (0 < count <= all.size) { return [] }
  paths(side, clue, all, count - 1) + rules.bounces_of(side, all[count - 1].layout, clue)
}

spec fn is_small(choices: Choices) -> Bool { choices.beam < 16 and choices.routes.all.size < 16 }

spec fn listing_bytes(side: Side, clues: [Clue], choices: Choices) -> [u8] {
  opaque

  all = choices.routes.all
  if not is_small(choices) or choices.beam >= clues.size { return [] }
  [u8(choices.beam + 16 * all.size)] + paths(side, clues[choices.beam], all, all.size)
}

spec fn listings_of(side: Side, clues: [Clue], hint: Hint) -> [u8] {
  own = listing_bytes(side, clues, hint.choices)
  if hint.other is some(other) { own + listing_bytes(side, clues, other) } else { own }
}

// Whether the mirrors of each route, with no others, take its beam where the clue says.
spec fn all_fit(side: Side, clues: [Clue], choices: Choices) -> Bool {
  choices.beam < clues.size
    and every route in choices.routes.all { rules.fits(side, route.layout, clues[choices.beam]) }
}

proof fn routes_fit(side: Side, clues: [Clue], choices: Choices, marks: Marks) {
  require choices.are_right(side, clues, marks)
  claim all_fit(side, clues, choices)

  prove every route in choices.routes.all {
    rules.fits(side, route.layout, clues[choices.beam])
  } by {
    routes.each_is_possible(side, clues[choices.beam], marks, choices.routes.all, route)
  }
}

proof fn paths_are_in_step(side: Side, clue: Clue, all: [Marks], count: Int, at: Int) {
  require 0 <= count <= all.size, every route in all { rules.fits(side, route.layout, clue) }
  decreases count

  spec bytes = paths(side, clue, all, count)
  spec start = at * clue.bounces
  spec end = (at + 1) * clue.bounces
  claim bytes.size == count * clue.bounces
  claim if 0 <= at < count {
    0 <= start <= end <= bytes.size
      and bytes[start..end] == rules.bounces_of(side, all[at].layout, clue)
  }

  if count > 0 {
    paths_are_in_step(side, clue, all, count - 1, at)
    rules.bounces_are_counted(side, all[count - 1].layout, clue)
  }
}

proof fn listing_reads_back(side: Side, clues: [Clue], choices: Choices) {
  spec bytes = listing_bytes(side, clues, choices)

  require all_fit(side, clues, choices), is_small(choices), bytes.size <= longest_list

  claim listing_in(clues, bytes) is some(listing)
    and listing.lists(side, clues, choices)
    and 1 + listing.squares.size == bytes.size

  (clue, all) = (clues[choices.beam], choices.routes.all)
  squares = paths(side, clue, all, all.size)
  paths_are_in_step(side, clue, all, all.size, 0)
  listing = Listing {
    beam: choices.beam,
    entry: clue.entry,
    bounces: clue.bounces,
    count: all.size,
    squares,
  }

  prove every at in 0..all.size {
    listing.has_route(at, rules.bounces_of(side, all[at].layout, clue))
  } by {
    paths_are_in_step(side, clue, all, all.size, at)
  }
}

proof fn hint_reads_back(side: Side, clues: [Clue], hint: Hint, head: [u8]) {
  spec other = hint.other else hint.choices
  spec bytes = head + listings_of(side, clues, hint)

  require head.size == 9, word_of(head) == hint.after.settled & ~hint.before.settled
  require hint.crosses_out(head[8]), (head[8] == 0) == (hint.other is none)
  require all_fit(side, clues, hint.choices), all_fit(side, clues, other)
  require is_small(hint.choices), is_small(other), bytes.size <= longest_list

  claim is_hint(side, clues, hint, bytes)

  listing_reads_back(side, clues, hint.choices)
}
