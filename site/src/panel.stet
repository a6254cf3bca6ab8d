// The controls beside the room.
import icons { Icon }
import ./address
import ./clock
import ./glimpse { Glimpse }
import ./hint
import ./hours
import ./play
import ./rules/brightness { pass_mark }
import ./rules/mirror { Setting, max_slope, steps_per_degree }
import ./rules/sun { clock_text }
import ./slider { Slider }
import ./stage
import ./starting_over
import ./steps

// Each picture that's wanted, with how well it's matched at its own hour.
pub view Pictures() {
  <ul class="pictures">
    for i, picture in play.game.puzzle.pictures key i {
      percent = play.matches.get(i) else continue
      <li>
        <button
          class="plain"
          class.made={percent >= pass_mark}
          aria-label="{picture.name} at {clock_text(picture.time)}"
          aria-describedby="match-{i}"
          aria-pressed={clock.time == picture.time}
          on.click={hours.wind_clock(picture.time)}
        >
          if stage.guides.size > 1 and stage.guides.get(i) is some(guide) {
            <Glimpse time={picture.time} guide={guide}/>
          }
          <span>{picture.name} " " <small>"at {clock_text(picture.time)}"</small></span>
          <span class="match" id="match-{i}">"{percent}%"</span>
          <span class="bar"><span style.width="{percent}%"></span></span>
        </button>
      </li>
    }
  </ul>
}

pub view Victory() {
  <div class="victory" id="victory" on.mount={Window.scroll_into_view("victory")}>
    <p>
      <strong>"The desk has its light."</strong>
      if play.matches.size > 1 {
        " Let the clock run, and watch one picture turn into the other."
      } else {
        " Let the clock run, and watch the picture drift apart."
      }
    </p>
    <div class="onward">
      <button class="primary" on.click={address.go_to(play.source.next())}>
        match play.source.next() {
          :studio => "Make your own"
          :endless(_) => "Next puzzle"
          else => "Next level"
        }
        <Icon name={icons.arrow_right}/>
      </button>
      if play.source is :sent(present) {
        <button on.click={starting_over.change_picture(present)}>"Change this picture"</button>
      }
    </div>
  </div>
}

pub view ClockControls() {
  <section class="clock" aria-label="Clock">
    <div class="row">
      <Icon name={icons.sun}/>
      <time>{clock_text(clock.time)}</time>
      <button class="small end" on.click={hours.toggle_clock()}>
        if clock.run.running {
          <Icon name={icons.pause}/>"Stop the clock"
        } else {
          <Icon name={icons.play}/>"Let the clock run"
        }
      </button>
    </div>
    <Slider
      aria-label="Time of day"
      aria-valuetext={clock_text(clock.time)}
      min={sun.morning}
      max={sun.evening}
      step="300"
      position={clock.time}
      on.slide={hours.set_clock(value)}
    />
  </section>
}

fn slope_text(slope: Int) -> Text { "{(F64(slope) / F64(steps_per_degree)).to_fixed(1)}°" }

pub view ShardControls() {
  <section class="shard" aria-label="Shard">
    <div class="picker" role="group" aria-label="Shards">
      for shard in 0..play.game.settings.size {
        is_home = play.game.is_home(shard)
        <button
          class="plain"
          class.home={is_home}
          aria-label={if is_home { "Shard {shard + 1}, in place" } else { "Shard {shard + 1}" }}
          aria-pressed={shard == play.selected}
          on.click={play.select(shard)}
        >
          "{shard + 1}"
        </button>
      }
    </div>
    <SlopeDial
      label="Tilt"
      slope={play.setting.tilt}
      on.turn={play.nudge(Setting { ..play.setting, tilt: value })}
    />
    <SlopeDial
      label="Lean"
      slope={play.setting.lean}
      on.turn={play.nudge(Setting { ..play.setting, lean: value })}
    />
    <Dial label="Spin" reading="{play.setting.spin}°">
      <Slider
        aria-label="Spin"
        min="0"
        max="359"
        position={play.setting.spin}
        on.slide={play.nudge(Setting { ..play.setting, spin: value })}
      />
    </Dial>
    <div class="row">
      <button class="small" disabled={play.is_won or play.source == :studio} on.click={hint.show()}>
        <Icon name={icons.lightbulb}/>"Hint"
      </button>
      <button class="small" disabled={not steps.can_undo} on.click={steps.take_back()}>
        <Icon name={icons.undo_2}/>"Undo"
      </button>
      <button class="small" on.click={starting_over.start_over()}>
        <Icon name={icons.shuffle}/>"Start over"
      </button>
    </div>
  </section>
}

view SlopeDial(label: Str, slope: mirror.Slope, on.turn: mirror.Slope) {
  <Dial label={label} reading={slope_text(slope)}>
    <Slider
      aria-label={label}
      aria-valuetext={slope_text(slope)}
      min={-max_slope}
      max={max_slope}
      step="10"
      position={slope}
      on.slide={on.turn(value)}
    />
  </Dial>
}

view Dial(label: Str, reading: Str, children: view()) {
  <div class="dial">
    <span aria-hidden="true">{label}</span>
    children()
    <span class="reading" aria-hidden="true">{reading}</span>
  </div>
}
