// The grades of difficulty.
import ./grid { Side }
import ./hints { Limits, Method }

// A puzzle's score is the total effort of its hints. Each level's scores start above the last
// one's, so a booklet that's in order of score is also in order of level.
pub table Level | title: Str | side: Side | min_mirrors: Size | max_mirrors: Size | min_score: Int {
  beginner      | "Beginner" | 4          | 4                 | 5                 | 0
  easy          | "Easy"     | 5          | 7                 | 8                 | 15
  medium        | "Medium"   | 6          | 10                | 12                | 30
  hard          | "Hard"     | 7          | 14                | 16                | 70
  expert        | "Expert"   | 8          | 18                | 21                | 150
}

pub table Level.limits(self) -> Limits {
  :beginner => Limits { hardest: :only_route, max_routes: 1, max_trials: 6 }
  :easy     => Limits { hardest: :only_route, max_routes: 1, max_trials: 10 }
  :medium   => Limits { hardest: :shared_squares, max_routes: 3, max_trials: 16 }
  :hard     => Limits { hardest: :two_beams, max_routes: 3, max_trials: 20 }
  :expert   => Limits { hardest: :two_beams, max_routes: 4, max_trials: 30 }
}

// Whether the beams that a solver can do without are left out.
pub fn Level.hides_beams(self) -> Bool { self is :hard | :expert }

pub fn Level.of_score(score: Int) -> Level {
  Level.all.last_where(level => level.min_score <= score) else :beginner
}
