// The controls beside the room.
import icons { Icon }
import ./clock
import ./play
import ./rules/brightness { pass_mark }
import ./rules/levels
import ./rules/sun { clock_text }

// Each picture that's wanted, with how well it's matched at its own hour.
pub view Pictures() {
  <ul class="pictures">
    for i, picture in play.game.puzzle.pictures key i {
      percent = play.matches.get(i) else continue
      <li>
        <button
          class="plain"
          class.made={percent >= pass_mark}
          aria-label="{picture.name} at {clock_text(picture.time)}"
          aria-describedby="match-{i}"
          aria-pressed={clock.time == picture.time}
          on.click={play.wind_clock(picture.time)}
        >
          <span>{picture.name} " " <small>"at {clock_text(picture.time)}"</small></span>
          <span class="match" id="match-{i}">"{percent}%"</span>
          <span class="bar"><span style.width="{percent}%"></span></span>
        </button>
      </li>
    }
  </ul>
}

pub view Victory() {
  live is_last = play.level_number + 1 == levels.all.size

  <div class="victory">
    <p>
      <strong>"The desk has its light."</strong>
      if play.matches.size > 1 {
        " Let the clock run, and watch one picture turn into the other."
      } else {
        " Let the clock run, and watch the picture drift apart."
      }
    </p>
    if not @is_last {
      <button class="primary" on.click={play.open(play.level_number + 1)}>
        "Next level" <Icon name={icons.arrow_right}/>
      </button>
    }
  </div>
}

pub view ClockControls() {
  <section class="clock" aria-label="Clock">
    <div class="row">
      <Icon name={icons.sun}/>
      <time>{clock_text(clock.time)}</time>
      <button class="small end" on.click={play.toggle_clock()}>
        if clock.run.running {
          <Icon name={icons.pause}/>"Stop the clock"
        } else {
          <Icon name={icons.play}/>"Let the clock run"
        }
      </button>
    </div>
    <input
      type="range"
      aria-label="Time of day"
      aria-valuetext={clock_text(clock.time)}
      min={sun.morning}
      max={sun.evening}
      step="300"
      value={clock.time}
      on.input={play.set_clock(value)}
    />
  </section>
}
