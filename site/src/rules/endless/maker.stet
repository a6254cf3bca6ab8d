// Makes the endless puzzles. Candidates are drawn from a seed until one is fair.
//
// People keep links and mirrors for these, so a change to any draw or limit in this folder mustn't
// change a puzzle. maker.tests pins them all.
import random { Rng }
import ./emblem
import ./fairness
import ./id { Id }
import ./motifs
import ../puzzle { Puzzle }
import ../sun { Time }

pub fn puzzle_of(id: Id) -> Puzzle {
  var rng = random.stream(Int(id.grade), id.number)
  loop {
    candidate = propose(edit rng, id) else continue
    if fairness.is_fair(candidate, id.grade) { return candidate }
  }
}

fn propose(edit rng: Rng, id: Id) -> Puzzle? {
  // The grades start at different motifs.
  motif = motifs.all[(id.number - 1 + Int(id.grade) * 7) % motifs.all.size]
  emblem.propose(edit rng, motif, id.grade.shard_count, sun.at(10, 5 * rng.below(49)))
}
