// The plain way to get a layout's clues, which a board has to match.
import ./beams { Clue }
import ./grid { Gate, Layout, Side }

pub fn trace(side: Side, layout: Layout, entry: Gate) -> Clue {
  var path = List<u8>()
  exit = beams.follow(side, layout, entry, edit path)
  Clue { entry, exit, bounces: path.size }
}

// Returns one clue for each beam, in clockwise order of their first ends.
pub fn all_clues(side: Side, layout: Layout) -> List<Clue> {
  var clues = List<Clue>()
  grid.for_each_gate(side, gate => {
    if not clues.any(clue => clue.exit == gate) { clues.push(trace(side, layout, gate)) }
  })

  clues
}
