// Makes the endless puzzles. Candidates are drawn from a seed until one is fair.
//
// People keep links and mirrors for these, so a change to any draw or limit in this folder mustn't
// change a puzzle. maker.tests pins them all.
import random { Rng }
import ./drift
import ./emblem
import ./fairness
import ./id { Id }
import ./motifs
import ../puzzle { Puzzle }
import ../sun

pub fn puzzle_of(id: Id) -> Puzzle {
  var rng = random.stream(Int(id.grade), id.number)
  loop {
    candidate = propose(edit rng, id) else continue
    if fairness.is_fair(candidate, id.grade) { return candidate }
  }
}

fn propose(edit rng: Rng, id: Id) -> Puzzle? {
  // The grades start at different motifs.
  motif = motifs.all[(id.number - 1 + Int(id.grade) * 7) % motifs.all.size]
  match id.grade {
    :easy => emblem.propose(edit rng, motif, 4, draw_hour(edit rng, 0))
    :medium => emblem.propose(edit rng, motif, 7, draw_hour(edit rng, 0))
    :hard => {
      // In half an hour a patch hardly ever gets clear of the frame. The gap is in tens of minutes,
      // so that the clock's slider can stop halfway.
      minutes_apart = 40 + 10 * rng.below(3)
      first = draw_hour(edit rng, minutes_apart)
      drift.propose(edit rng, first, first + minutes_apart * 60)
    }
  }
}

// A multiple of five minutes from 10:00, which leaves that many minutes before 14:00.
fn draw_hour(edit rng: Rng, spare_minutes: Int) -> sun.Time {
  sun.at(10, 5 * rng.below((240 - spare_minutes) / 5 + 1))
}
