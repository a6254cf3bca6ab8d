// The dialog in which a level is chosen.
import icons { Icon }
import widgets/dialog
import ./play
import ./rules/cutting { Drawing }
import ./rules/levels
import ./rules/place { Place }
import ./saves

pub view Gallery(on.close) {
  live won_count = levels.all.count(level => saves.is_won(level.title))

  fn choose(chosen: Place) {
    play.open(chosen)
    on.close()
  }

  <dialog.Dialog class="gallery" aria-label="Levels" on.close={on.close()}>
    <header class="row">
      <h2>"Levels"</h2>
      <p class="muted">"{@won_count} of {levels.all.size} lit"</p>
      <button class="ghost icon end" aria-label="Close" on.click={on.close()}>
        <Icon name={icons.x}/>
      </button>
    </header>
    <div class="tiles">
      for number, level in levels.all key number {
        is_won = saves.is_won(level.title)
        <button
          class="plain"
          class.won={is_won}
          aria-label={if is_won { "{level.title}, lit" } else { level.title }}
          aria-current={play.place == :level(number)}
          on.click={choose(:level(number))}
        >
          <span class="thumbnails">
            for i, drawing in level.drawings key i { <Thumbnail drawing={drawing}/> }
          </span>
          <span><small>"{number + 1}"</small> " {level.title}"</span>
        </button>
      }
      <button
        class="plain"
        aria-label="Studio"
        aria-current={play.place == :studio}
        on.click={choose(:studio)}
      >
        <span class="thumbnails"><Icon name={icons.sparkles}/></span>
        <span>"Studio " <small>"make your own"</small></span>
      </button>
    </div>
  </dialog.Dialog>
}

view Thumbnail(drawing: Drawing) {
  <svg viewBox="-28 -25 56 50" aria-hidden="true">
    <g transform="scale(1 -1)">
      for i, shape in drawing.shapes key i { <polygon points={shape}/> }
    </g>
  </svg>
}
