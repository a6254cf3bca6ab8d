// A set of shards, and the pictures that they're to make. A target can't be drawn by hand: the only
// way to get one is to set the mirrors and record what they throw.
import ./brightness
import ./light { Patch }
import ./mirror { Setting, Shard }
import ./sun { Time }

// A picture that's asked for at one time of day.
pub data Request { name: Text, time: Time }

pub data Picture { name: Text, time: Time, target: List<Size> }

// Why some settings can't be made into a puzzle.
pub type Flaw = blocked | dark

// One setting of the mirrors has to make all of the pictures, each at its own hour.
pub type Puzzle {
  pub readonly shards: List<Shard>,
  pub readonly solution: List<Setting>,
  pub readonly pictures: List<Picture>,
}
  claim @solution.size == @shards.size
  // Each target is what the solution throws at that hour, and it isn't blank.
  claim every picture in @pictures {
    picture.target == wall_at(@shards, @solution, picture.time)
      and picture.target.any(level => level > 0)
  }
  // In the solution, no shard blocks another.
  claim every picture in @pictures {
    every patch in light.thrown(light.cast(@shards, @solution, picture.time)) {
      not patch.is_blocked()
    }
  }

pub fn Puzzle.new(shards: [Shard], solution: [Setting], requests: [Request]) -> Puzzle {
  require solution.size == shards.size

  var pictures = List<Picture>()
  for request in requests {
    patches = light.thrown(light.cast(shards, solution, request.time))
    if patches.any(patch => patch.is_blocked()) { fail Flaw.blocked }
    target = wall_at(shards, solution, request.time)
    if not target.any(level => level > 0) { fail Flaw.dark }
    pictures.push(Picture { name: request.name, time: request.time, target })
  }

  Puzzle { shards, solution, pictures }
}

// The brightness of each spot in the frame.
pub fn wall_at(shards: [Shard], settings: [Setting], time: Time) -> List<Size> {
  require settings.size == shards.size
  claim result.size == brightness.spot_count
  spec patches = light.thrown(light.cast(shards, settings, time))
  claim every i, level in result { level == patches.count(it => it.covers(brightness.spot(i))) }

  brightness.measure(light.thrown(light.cast(shards, settings, time)))
}

// How well the settings match each picture at its hour, in percent.
pub fn Puzzle.matches(self, settings: [Setting]) -> List<Int> {
  require settings.size == @shards.size
  claim result.size == @pictures.size
  claim every i, picture in @pictures {
    result[i] == brightness.match_percent(wall_at(@shards, settings, picture.time), picture.target)
  }

  @pictures.map(picture => {
    brightness.match_percent(wall_at(@shards, settings, picture.time), picture.target)
  })
}

pub proof fn every_puzzle_can_be_solved(puzzle: Puzzle) {
  claim every percent in puzzle.matches(puzzle.solution) { percent == 100 }
}

// The patch that each shard adds to a picture, in the solution. It's none for a shard whose light
// is outside the frame at that hour.
pub fn Puzzle.parts_of(self, picture: Picture) -> List<Patch?> {
  light.cast(@shards, @solution, picture.time).map(patch => {
    if patch?.whole.overlap(brightness.frame()) is none { none } else { patch }
  })
}

// The number of the picture whose hour is nearest to `time`.
pub fn Puzzle.picture_near(self, time: Time) -> Int? {
  List.filled_by(@pictures.size, i => i).min_by(i => (@pictures[i].time - time).abs())
}
