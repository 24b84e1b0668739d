import ./hints { Limits }
import ./plain
import ./plain_setter

fn check_listing(side: Side, clues: [Clue], listing: Listing, choices: Choices) {
  entry = clues[choices.beam].entry
  expect listing.beam == choices.beam and listing.entry == entry
  expect listing.count == choices.routes.all.size
  for at, route in choices.routes.all {
    expect listing.route(at) == plain.bounce_squares(side, route.layout, entry)
  }
}

// Returns how many of the hints compare two beams.
fn check_script(side: Side, seed: u64) -> Int {
  clues = plain.all_clues(side, plain.random_layout(side, seed))
  limits = Limits { hardest: :two_beams, max_routes: 4, max_trials: 40 }
  steps = plain_setter.solve(side, clues, limits) else []
  script = Script.new(side, clues, steps)
  expect script.clues() == clues

  var seen = 0
  for told in script.hints() {
    hint = steps[seen]
    expect told.settles == hint.after.settled & ~hint.before.settled
    seen += 1
    check_listing(side, clues, told.routes, hint.choices)
    expect (told.other is none) == (hint.other is none)
    if told.other is some(listing) and hint.other is some(other) {
      check_listing(side, clues, listing, other)
      for k, route in hint.choices.routes.all {
        expect ((told.blocked >> k) & 1 == 0) == other.has_room_beside(route)
      }
    }
  }

  expect seen == steps.size
  steps.count(hint => hint.other is not none)
}

test "a script gives back the clues and hints that it was made from" (side: Side, seed: u64) {
  _ = check_script(side, seed)
}

test "that includes hints about two beams" {
  expect List.filled_by(200, seed => check_script(6, u64(seed))).sum() > 0
}
