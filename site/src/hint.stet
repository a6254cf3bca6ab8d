// Hint outlines the selected shard's place on the wall.
import ./clock
import ./play

var is_shown = false

// A hint never outlasts the need for it, whatever changes the mirrors.
tested claim if @is_shown { not play.game.is_home(play.selected) and not play.is_won }

// It's drawn only at the hour when the shard's patch belongs there.
pub live outline = match play.game.home_of(play.selected, clock.time) {
  some(home) if @is_shown and home.time == clock.time => some(home.patch.whole)
  else => none
}

// Outlines the place of the selected shard or, if that's in place, of the next one that isn't.
pub fn show() {
  play.finish_move()
  count = play.game.settings.size
  in_turn = List.filled_by(count, i => (play.selected + i) % count)
  if play.is_won or play.source == :studio { return }
  play.select(in_turn.first_where(shard => not play.game.is_home(shard)) else return)
  home = play.game.home_of(play.selected, clock.time) else return
  @is_shown = true
  if home.time != clock.time { clock.wind_to(home.time) }
}

pub fn end() { @is_shown = false }

pub fn end_if_needless() {
  if @is_shown and (play.game.is_home(play.selected) or play.is_won) { end() }
}
