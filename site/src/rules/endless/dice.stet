// The draws that puzzles are made from. These use only the parts of `random` that give the same
// numbers in every release.
import random { Rng }
import ../space { Point, point }

pub fn between(edit rng: Rng, low: F64, high: F64) -> F64 { low + rng.float() * (high - low) }

// An offset of up to `most` each way.
pub fn jitter(edit rng: Rng, most: F64) -> Point {
  point(between(edit rng, -most, most), between(edit rng, -most, most))
}
