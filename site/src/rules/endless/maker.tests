// Every endless puzzle is made, and held to the rules as they were asked for. Nothing here uses the
// maker's own checks.
import fnv
import ./id { Grade }
import ../brightness
import ../game { Game }
import ../light
import ../polygon { Polygon }
import ../tracer

// The frame has 96 rows of 120 spots.
fn mirrored(target: [Size]) -> List<Size> {
  List.filled_by(target.size, i => target[i / 120 * 120 + 119 - i % 120])
}

// Whether the light that two pictures share is at least this many percent of that in either.
fn are_alike(one: [Size], other: [Size], percent: Int) -> Bool {
  var shared = 0, either = 0
  for i, level in one {
    shared += min(level, other[i])
    either += max(level, other[i])
  }

  shared * 100 >= either * percent
}

// Each lit spot is given the lowest label among its neighbors, until none changes.
fn figure_count(target: [Size]) -> Int {
  lit = List.filled_by(target.size, i => i).filter(i => target[i] > 0)
  var labels = List.filled_by(target.size, i => i), has_changed = true
  while has_changed {
    has_changed = false
    for i in lit + lit.reversed() {
      for next in [i - 1, i + 1, i - 120, i + 120] {
        if target[next] > 0 and labels[next] < labels[i] {
          labels[i] = labels[next]
          has_changed = true
        }
      }
    }
  }

  lit.count(i => labels[i] == i)
}

fn is_inside(shape: Polygon) -> Bool {
  shape.corners.all(it => it.x.abs() < 30.0 and it.y.abs() < 24.0)
}

fn expect_fairness(puzzle: Puzzle) {
  var is_needed = List.filled(puzzle.shards.size, false)
  for picture in puzzle.pictures {
    expect picture.time % 300 == 0 and sun.at(10, 0) <= picture.time <= sun.at(14, 0)
    expect figure_count(picture.target) == 1
    expect picture.target.count(level => level > 0) * 8 >= 120 * 96
    for i, found in light.cast(puzzle.shards, puzzle.solution, picture.time) {
      patch = found else panic("a shard throws nothing")
      expect not patch.is_blocked()
      expect is_inside(patch.whole) or patch.whole.overlap(brightness.frame()) is none

      // Nothing is blocked, so a shard that's taken away takes just its own light with it.
      if brightness.measure([patch]).sum() * 20 >= picture.target.sum() { is_needed[i] = true }
    }

    for i in 0..brightness.spot_count by 499 {
      traced =
        tracer.brightness_at(puzzle.shards, puzzle.solution, picture.time, brightness.spot(i))
      expect picture.target[i] == traced
    }
  }

  expect not is_needed.has(false)
  expect puzzle.matches(puzzle.solution).all(percent => percent == 100)
  for i, shard in puzzle.shards {
    for other in puzzle.shards[..i] {
      expect (shard.pivot - other.pivot).length() > shard.radius() + other.radius()
    }
  }
}

fn expect_fresh_start(start: Game) {
  expect start.matches().all(percent => percent < 50)
  for i in 0..start.settings.size {
    expect not start.is_home(i)
    expect start.puzzle.pictures.all(picture => start.gap_of(i, picture.time) > 2.6)
  }
}

fn expect_grade(puzzle: Puzzle, grade: Grade) {
  first = puzzle.pictures[0].target
  match grade {
    :easy => {
      expect puzzle.shards.size == 4 and puzzle.pictures.size == 1
      expect are_alike(first, mirrored(first), 95)
    }
    :medium => {
      expect puzzle.shards.size == 7 and puzzle.pictures.size == 1
      expect are_alike(first, mirrored(first), 95)
      expect first.count(level => level >= 2) * 10 >= first.count(level => level >= 1)
    }
    :hard => {
      expect puzzle.shards.size == 6 and puzzle.pictures.size == 2
      expect 30 * 60 <= puzzle.pictures[1].time - puzzle.pictures[0].time <= 60 * 60
      are_in = puzzle.pictures.map(picture => {
        light.cast(puzzle.shards, puzzle.solution, picture.time)
          .map(it => it is some(patch) and is_inside(patch.whole))
      })

      duties = List.filled_by(6, i => (are_in[0][i], are_in[1][i]))
      expect duties.count(it => it == (true, true)) >= 3
      expect duties.has((true, false)) and duties.has((false, true))
    }
  }
}

test "every puzzle keeps the rules of its grade, is fair, and starts unsolved" {
  set_time_limit(10m)
  (grade, first) = (Grade.all[each(0..Grade.all.size)], each(0..9) * 111 + 1)
  for number in first..first + 111 {
    puzzle = puzzle_of(Id { grade, number })
    expect_grade(puzzle, grade)
    expect_fairness(puzzle)
    expect_fresh_start(Game(puzzle))
  }
}

test "no picture matches one of the next number's by two thirds" {
  set_time_limit(10m)
  grade = Grade.all[each(0..Grade.all.size)]
  var before = puzzle_of(Id { grade, number: 999 })
  for number in 1..=999 {
    puzzle = puzzle_of(Id { grade, number })
    for picture in puzzle.pictures {
      expect not before.pictures.any(it => are_alike(it.target, picture.target, 67))
    }

    before = puzzle
  }
}

// The light in each square of 12 by 12 centimeters. Two pictures match at least as well by these.
fn blurred(target: [Size]) -> List<Size> {
  var squares = List<Size>.filled(20, 0)
  for i, level in target { squares[i / 120 / 24 * 5 + i % 120 / 24] += level }
  squares
}

test "no two pictures are the same, or so alike that one would pass for the other" {
  set_time_limit(10m)
  var seen = List<(Id, Int, List<Size>)>()
  for grade in Grade.all {
    for number in 1..=999 {
      for i, picture in puzzle_of(Id { grade, number }).pictures {
        squares = blurred(picture.target)
        for (other, j, others) in seen {
          expect not are_alike(squares, others, 98)
            or not are_alike(picture.target, puzzle_of(other).pictures[j].target, 98)
        }

        seen.push((Id { grade, number }, i, squares))
      }
    }
  }

  expect seen.size == 4 * 999
}

// All that a player sees of a puzzle, and all that their saved mirrors depend on.
fn description(puzzle: Puzzle) -> Text {
  var text = ""
  for i, shard in puzzle.shards {
    text.add("{shard.pivot.x.to_fixed(3)} {shard.pivot.y.to_fixed(3)} {shard.pivot.z.to_fixed(3)}")
    for corner in shard.outline.corners {
      text.add(" {corner.x.to_fixed(3)},{corner.y.to_fixed(3)}")
    }

    setting = puzzle.solution[i]
    text.add(" {setting.tilt}.{setting.lean}.{setting.spin};")
  }

  for picture in puzzle.pictures {
    text.add("{picture.name} {picture.time} ")
    for level in picture.target { text.push('0' + u8(level)) }
  }

  text
}

// If this fails, people's links and saved mirrors are for other puzzles. Mend the change, and leave
// these numbers alone.
test "a grade and a number give the puzzle that they always have" {
  set_time_limit(10m)
  (grade, pinned) = each(
    (Grade.easy, "98926d630e3cec6d"),
    (Grade.medium, "32853995c8c0a355"),
    (Grade.hard, "c7fdcb3d5a689292"),
  )
  var hash: u64 = 0
  for number in 1..=999 {
    hash = fnv.hash_64(description(puzzle_of(Id { grade, number })).bytes, earlier: hash)
  }

  expect hash.hex(16) == pinned
}
