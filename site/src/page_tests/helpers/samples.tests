// The puzzles, links, sentences and colors that several files of tests use.
import ../../rules/endless/id { Id }
import ../../rules/endless/maker
import ../../rules/game { Game }
import ../../rules/gift { Gift }
import ../../rules/levels
import ../../rules/space { point }

pub fn fresh(title: Str) -> Game {
  level = levels.all.first_where(it => it.title == title) else panic("there's no such level")
  level.game()
}

pub fn solved(title: Str) -> Game {
  var game = fresh(title)
  game.restore(copy game.puzzle.solution)
  game
}

pub fn fresh_endless(code: Str) -> Game {
  Game(maker.puzzle_of(Id.read(code) else panic("there's no such puzzle")))
}

pub fn fresh_studio() -> Game { Game(gift.studio()) }

pub fn read_gift(code: Str) -> Gift { Gift.read(code) else panic("the code is damaged") }

pub fn fresh_sent(code: Str) -> Game { Game(read_gift(code).puzzle()) }

// The kite's patch starts here, and belongs at about 0,1.
pub const kite_start = point(-28.0, 3.0)

// The codes of the Studio's sample picture, which `aim_sample` makes. It has just shard 1 at noon,
// and by 12:20 the sun has carried shard 3 in too.
pub const sample_at_noon = "43200_-680.1880.98_x_x_x_x_x_x"
pub const sample_at_12_20 = "44400_-680.1880.98_x_-1191.-563.118_x_x_x_x"

// This one's hour has seconds, which the clock doesn't show: it's 13:30:30.
pub const three_shards = "48630_x_-810.40.40_x_-1190.-1530.200_x_-800.-2890.310_x"
pub const only_shard_4 = "43200_x_x_x_-900.0.30_x_x_x"

pub const victory = "The desk has its light."
pub const damaged = "That link is damaged, so its picture couldn't be opened."

pub const hint_color = (110, 230, 255)
pub const knob_color = (255, 243, 196)

// The colors of the wall under one to eight patches.
pub const light_colors = [
  (237, 168, 96), (254, 222, 137), (255, 242, 168), (255, 250, 191), (255, 253, 207),
  (255, 254, 220), (255, 255, 229), (255, 255, 236),
]
