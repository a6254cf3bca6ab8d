// A set of shards, and the pictures that they're to make. A target can't be drawn by hand: the only
// way to get one is to set the mirrors and record what they throw.
import ./brightness
import ./light { Patch }
import ./mirror { Setting, Shard }
import ./sun { Time }

// A picture that's asked for at one time of day.
pub data Request { name: Text, time: Time }

pub data Picture { name: Text, time: Time, target: List<Size> }

// Why some settings can't be made into a puzzle.
pub type Flaw = blocked | dark

// One setting of the mirrors has to make all of the pictures, each at its own hour.
pub type Puzzle {
  pub readonly shards: List<Shard>,
  pub readonly solution: List<Setting>,
  pub readonly pictures: List<Picture>,
}
  claim @solution.size == @shards.size
  // Each target is what the solution throws at that hour, and it isn't blank.
  claim every picture in @pictures {
    picture.target == wall_at(@shards, @solution, picture.time)
      and picture.target.any(level => level > 0)
  }
  // In the solution, no shard blocks another.
  claim every picture in @pictures {
    every patch in light.thrown(light.cast(@shards, @solution, picture.time)) {
      not patch.is_blocked()
    }
  }

pub fn Puzzle.new(shards: [Shard], solution: [Setting], requests: [Request]) -> Puzzle {
  require solution.size == shards.size

  // It's the puzzle that was asked for, and it's refused only for a flaw that it has.
  claim if succeeds {
    identical(result.shards[..], shards) and result.solution == solution
  }

  claim if succeeds {
    result.pictures.map(it => Request { name: it.name, time: it.time }) == requests
  }

  claim if fails Flaw.blocked {
    any request in requests {
      light.thrown(light.cast(shards, solution, request.time)).any(it => it.is_blocked())
    }
  }

  claim if fails Flaw.dark {
    any request in requests {
      wall_at(shards, solution, request.time).all(level => level == 0)
    }
  }

  var pictures = List<Picture>()
  for request in requests {
    patches = light.thrown(light.cast(shards, solution, request.time))
    if patches.any(patch => patch.is_blocked()) { fail Flaw.blocked }
    target = wall_at(shards, solution, request.time)
    if not target.any(level => level > 0) { fail Flaw.dark }
    pictures.push(Picture { name: request.name, time: request.time, target })
  }

  Puzzle { shards, solution, pictures }
}

// The brightness of each spot in the frame.
pub fn wall_at(shards: [Shard], settings: [Setting], time: Time) -> List<Size> {
  require settings.size == shards.size
  claim result.size == brightness.spot_count
  spec patches = light.thrown(light.cast(shards, settings, time))
  claim every i, level in result { level == patches.count(it => it.covers(brightness.spot(i))) }

  brightness.measure(light.thrown(light.cast(shards, settings, time)))
}

// How well the settings match each picture at its hour, in percent.
pub fn Puzzle.matches(self, settings: [Setting]) -> List<Int> {
  require settings.size == @shards.size
  claim result.size == @pictures.size
  claim every i, picture in @pictures {
    result[i] == brightness.match_percent(wall_at(@shards, settings, picture.time), picture.target)
  }

  @pictures.map(picture => {
    brightness.match_percent(wall_at(@shards, settings, picture.time), picture.target)
  })
}

pub proof fn every_puzzle_can_be_solved(puzzle: Puzzle) {
  claim every percent in puzzle.matches(puzzle.solution) { percent == 100 }
}

pub proof fn no_shard_blocks_another(puzzle: Puzzle, other: Int, index: Int) {
  require 0 <= index < puzzle.shards.size
  claim every picture in puzzle.pictures {
    not light.blocks(puzzle.shards, puzzle.solution, picture.time, other, index)
  }
}

// The score goes by the patches' pieces, and the dots, the hints and settling by their whole
// shapes.
pub proof fn targets_are_made_of_whole_patches(puzzle: Puzzle) {
  claim every picture in puzzle.pictures {
    patches = light.thrown(light.cast(puzzle.shards, puzzle.solution, picture.time))
    every i, level in picture.target {
      level == patches.count(patch => patch.whole.contains(brightness.spot(i)))
    }
  }
}

// The patch that each shard adds to a picture, in the solution. It's none for a shard whose light
// is outside the frame at that hour.
pub fn Puzzle.parts_of(self, picture: Picture) -> List<Patch?> {
  light.cast(@shards, @solution, picture.time).map(patch => {
    if patch?.whole.overlap(brightness.frame()) is none { none } else { patch }
  })
}

// The number of the picture whose hour is nearest to `time`.
pub fn Puzzle.picture_near(self, time: Time) -> Int? {
  List.filled_by(@pictures.size, i => i).min_by(i => (@pictures[i].time - time).abs())
}
