// The game that's on the sill.
import ./rules/cutting
import ./rules/game { Game }
import ./rules/levels

pub var game = Game(cutting.puzzle_of(levels.all[0].drawings))

pub live matches = @game.matches()
pub live patches = @game.patches(@game.puzzle.pictures[0].time)
