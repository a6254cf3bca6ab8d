// A line over the wall that explains anything puzzling about what's on it.
import ./clock
import ./hours
import ./play
import ./rules/brightness { pass_mark }
import ./rules/sun { Time, clock_text }
import ./stage

// `go_to` is an hour that the notice offers to wind the clock to.
data Message { text: Text, go_to: Time? = none }

// Nobody is told to go to the time that the clock already reads.
tested claim if message()?.go_to is some(time) { clock_text(time) != clock_text(clock.time) }

fn message() -> Message? {
  if clock.is_moving or play.is_won { return none }
  about_the_hour() else about_spills() else about_the_light()
}

fn about_the_hour() -> Message? {
  pictures = play.game.puzzle.pictures
  number = try play.nearest
  picture = pictures[number]
  if picture.time != clock.time {
    return Message {
      text: "The picture is due at {clock_text(picture.time)}.",
      go_to: picture.time,
    }
  }

  if play.matches[number] < pass_mark or play.held is not none { return none }
  other = pictures[try play.matches.find_where(percent => percent < pass_mark)]
  Message { text: "That's one picture. Now for the other.", go_to: other.time }
}

fn about_the_light() -> Message? {
  sight = stage.sight()
  if not sight.is_in_view(play.selected) {
    name = "Shard {play.selected + 1}"
    if play.game.is_home(play.selected) {
      return Message { text: "{name} is in place for the other picture." }
    }

    return Message { text: "{name} misses the wall. Drag it up from the sill." }
  }

  for shard, patch in play.patches {
    if patch?.blocker is some(blocker) and sight.is_in_view(shard) {
      return Message { text: "Shard {blocker + 1} is blocking the light of shard {shard + 1}." }
    }
  }

  none
}

fn about_spills() -> Message? {
  number = try play.nearest
  if play.matches[number] >= pass_mark { return none }
  for shard, part in play.game.puzzle.parts_of(play.game.puzzle.pictures[number]) {
    is_right = play.game.is_home(shard) and play.patches[shard]?.is_blocked() == false
    if part is not none and not is_right { return none }
  }

  Message { text: "The shapes are in place, but other light is spilling into the frame." }
}

pub view Notice() {
  live shown = message()

  <div class="notice" role="status">
    if @shown is some(shown) {
      <p>
        <span>{shown.text}</span>
        if shown.go_to is some(time) {
          <button class="link" on.click={hours.wind_clock(time)}>"Go to {clock_text(time)}"</button>
        }
      </p>
    }
  </div>
}
