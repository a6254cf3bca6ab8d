import icons { Icon }
import widgets/dialog
import widgets/toasts
import ./gallery { Gallery }
import ./help { Help }
import ./hours
import ./keys
import ./panel
import ./play
import ./rules/game { Game }
import ./saves
import ./sharing
import ./slider
import ./stage { Stage }
import ./starting_over

// Only the player moves a mirror, and never the clock. Four calls can set one, and each has a claim
// here. The clock's controls aren't among the ways to them, except to end a move that's under way.
claim never uses Game.new except [play.resume]
claim never uses Game.set except [stage.drag, stage.spin_by_wheel, keys.press, panel.ShardControls]
claim never uses Game.settle except [play.finish_move]

// The keys and the shard's controls are here for Undo, and the controls for "Start over" too.
claim never uses Game.restore except [
  play.resume,
  play.cancel_move,
  starting_over.start_from,
  keys.press,
  panel.ShardControls,
]

// A picture of the player's own is scattered only once they've agreed.
claim before starting_over.scatter() {
  dialog.confirm returned true or starting_over.has_own_picture returned false
}

// Nothing else can put the mirrors back at their start, and only the shard's controls lead there.
claim never uses Game.starting_settings except [starting_over.scatter]
claim never uses starting_over.scatter except [panel.ShardControls]

// Nor is their picture replaced by a sent one until they've agreed.
claim before starting_over.start_from(reply) {
  dialog.confirm returned true or starting_over.would_lose_picture(reply) returned false
}

// Only the button after a win leads there.
claim never uses starting_over.start_from except [panel.Victory]

// A picture's hour is saved before its link is copied, and so whether or not the browser allows
// that.
claim before sharing.copy_studio_link(_) { hours.keep_hour returned _ }

// The only other link is an endless puzzle's, which has no hour.
claim never uses Clipboard.write except [sharing.copy_studio_link, sharing.copy_endless_link]

view Page() {
  var shows_gallery = false
  var shows_help = false
  live caption = play.source.caption()

  <main class="desk dark" on.keydown={keys.press(event)}>
    <Stage/>
    <aside on.scroll={slider.glide()} on.scrollend={slider.glide.stop()}>
      <header class="row">
        <h1>"Sunlight for the Desk"</h1>
        <button
          class="ghost icon small end"
          aria-label="Sound"
          aria-pressed={not saves.is_muted}
          on.click={saves.toggle_sound()}
        >
          <Icon name={if saves.is_muted { icons.volume_x } else { icons.volume_2 }}/>
        </button>
        <button class="ghost icon small" aria-label="How to play" on.click={@shows_help = true}>
          <Icon name={icons.circle_question_mark}/>
        </button>
      </header>
      <section class="level">
        <div class="row">
          <hgroup>
            <p>{@caption.kind}</p>
            <h2>{@caption.title}</h2>
          </hgroup>
          <button class="small end" on.click={@shows_gallery = true}>
            <Icon name={icons.layout_grid}/>"Levels"
          </button>
        </div>
        <div class="message" aria-live="polite">
          if play.is_won { <panel.Victory/> } else { <p class="note">{@caption.note}</p> }
        </div>
        if play.source == :studio { <sharing.ShareControls/> } else { <panel.Pictures/> }
        if play.source is :endless(id) { <sharing.PuzzleLink id={id}/> }
      </section>
      <panel.ShardControls/>
      <panel.ClockControls/>
    </aside>
    if @shows_gallery { <Gallery on.close={@shows_gallery = false}/> }
    if @shows_help { <Help on.close={@shows_help = false}/> }
    <dialog.ConfirmDialog/>
    <toasts.ToastList/>
  </main>
}
