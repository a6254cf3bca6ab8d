// Pictures of the player's own, which are made in the studio and sent to a friend as a link.
import ./brightness
import ./cutting { Drawing }
import ./game { Game }
import ./light
import ./mirror { Setting, Shard, Slope, Spin }
import ./puzzle { Flaw, Puzzle, Request }
import ./spares
import ./sun { Time }

// The studio's shards are those of one broken mirror. Links depend on them, so they mustn't change.
const broken_mirror = Drawing {
  name: "Broken mirror",
  time: sun.noon,
  shapes: [
    "-15,-15 -1,-15 2,-2 -15,-6",
    "-1,-15 15,-15 2,-2",
    "15,-15 15,3 2,-2",
    "2,-2 15,3 15,15 9,15",
    "2,-2 9,15 -4,15",
    "2,-2 -4,15 -15,15 -15,8",
    "2,-2 -15,8 -15,-6",
  ],
}

// The studio is a puzzle that asks for no picture.
pub fn studio() -> Puzzle {
  whole = cutting.puzzle_of([broken_mirror])
  Puzzle(whole.shards, whole.solution, []) catch _ { panic("only a picture can have a flaw") }
}

const studio_shards = studio().shards

// It has an entry for each of the studio's shards, which is none if the picture doesn't use it.
pub data Gift { time: Time, settings: List<Setting?> }

// A picture uses the shards that are aimed into the frame. Any shard may block those, even one that
// isn't sent.
pub fn Gift.of(game: Game, time: Time) -> Gift {
  claim if succeeds {
    result.time == time and result.settings.size == game.settings.size
  }

  // Each shard that's sent is set as it is on the sill, and its maker sees the whole of its patch.
  claim if succeeds {
    every i, setting in result.settings {
      setting is none or (setting == game.settings[i] and game.patches(time)[i]?.blocker is none)
    }
  }

  // A spare shard's own light may be blocked, and that's no reason to refuse.
  claim if fails {
    any i, found in game.patches(time) {
      found?.blocker is not none and is_in_frame(game.puzzle.shards[i], game.settings[i], time)
    }
  }

  var settings = List<Setting?>()
  for i, found in game.patches(time) {
    is_used = is_in_frame(game.puzzle.shards[i], game.settings[i], time)
    if is_used and found?.blocker is not none { fail Flaw.blocked }
    settings.push(if is_used { some(game.settings[i]) } else { none })
  }

  Gift { time, settings }
}

// The shards that aren't sent, though some of their light falls in the frame.
pub fn Gift.left_out(self, game: Game) -> List<Int> {
  var shards = List<Int>()
  for i, found in game.patches(@time) {
    pieces = found?.pieces else continue
    lights_frame = pieces.any(piece => piece.overlap(brightness.frame()) is not none)
    if lights_frame and @settings[i] is none { shards.push(i) }
  }

  shards
}

fn is_in_frame(shard: Shard, setting: Setting, time: Time) -> Bool {
  patch = light.cast([shard], [setting], time)[0] else return false
  brightness.frame().contains(patch.whole.center())
}

// The setting of each of the studio's shards, or none if the picture doesn't use it. A link may
// have been edited, so a shard that's aimed outside the frame is left out here too.
pub fn Gift.used(self) -> List<Setting?> {
  claim result.size == studio_shards.size
  claim every i, found in result {
    match @settings.get(i) {
      some(some(setting)) if is_in_frame(studio_shards[i], setting, @time) => found == setting
      else => found is none
    }
  }

  List.filled_by(studio_shards.size, i => {
    setting = try (try @settings.get(i))
    if is_in_frame(studio_shards[i], setting, @time) { some(setting) } else { none }
  })
}

pub fn Gift.puzzle(self) -> Puzzle {
  // The settings that arrive in the studio are the very ones that solve the puzzle, at its hour.
  claim if succeeds { result.solution == @used().filter_map(found => found) }
  claim if succeeds {
    result.pictures.size == 1 and result.pictures[0].time == @time
  }

  var used = List<Shard>(), solution = List<Setting>()
  for i, found in @used() {
    if found is some(setting) {
      used.push(studio_shards[i])
      solution.push(setting)
    }
  }

  Puzzle(used, solution, [Request { name: "Picture", time: @time }])
}

// Why it can't be a puzzle, if it can't.
pub fn Gift.flaw(self) -> Flaw? {
  _ = @puzzle() catch flaw { return flaw }
  none
}

// How the studio starts from a sent picture.
pub data Reply { settings: List<Setting>, time: Time, selected: Int }

pub fn Gift.reply(self) -> Reply {
  spec in_picture = @used()
  claim result.time == @time and result.settings.size == studio_shards.size

  // Each shard that the picture uses has the link's setting, under its own number.
  claim every i, found in in_picture {
    found is none or @settings.get(i) == some(some(result.settings[i]))
  }

  // The lowest of those is selected.
  claim 0 <= result.selected < studio_shards.size and in_picture[result.selected] is not none
  claim every i in 0..result.selected { in_picture[i] is none }

  used = @used()
  Reply {
    settings: spares.fill_in(studio_shards, used, @time),
    time: @time,
    selected: used.find_where(it => it is not none) else panic("a dark picture is never opened"),
  }
}

// The code is the time and then each setting, as in "43200_-950.120.45_x", where x is a shard that
// isn't used.
pub fn Gift.code(self) -> Text {
  parts = @settings.map(found => found.map(it => "{it.tilt}.{it.lean}.{it.spin}") else "x")
  "{@time}_{parts.join("_")}"
}

pub fn Gift.read(code: Str) -> Gift? {
  parts = code.split('_').list()
  if parts.size != broken_mirror.shapes.size + 1 { return none }
  var settings = List<Setting?>()
  for part in parts[1..] {
    settings.push(if part == "x" { none } else { some(try read_setting(part)) })
  }

  Gift { time: try Time.of(try parts[0].to_int()), settings }
}

fn read_setting(part: Str) -> Setting? {
  [tilt, lean, spin] = part.split('.').list() else return none
  Setting {
    tilt: try Slope.of(try tilt.to_int()),
    lean: try Slope.of(try lean.to_int()),
    spin: try Spin.of(try spin.to_int()),
  }
}
