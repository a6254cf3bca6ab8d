// The dialog in which a level or an endless puzzle is chosen.
import icons { Icon }
import widgets/dialog
import ./address
import ./play
import ./rules/cutting { Drawing }
import ./rules/endless/id { Grade, Id, first_unwon, last_number, read_number }
import ./rules/levels
import ./rules/source { Source }
import ./saves

pub view Gallery(on.close) {
  live won_count = levels.all.count(level => saves.is_won(level.title))

  fn choose(chosen: Source) {
    address.go_to(chosen)
    on.close()
  }

  <dialog.Dialog class="gallery" aria-label="Levels" on.close={on.close()}>
    <header class="row">
      <h2>"Levels"</h2>
      <p class="muted">"{@won_count} of {levels.all.size} lit"</p>
      <button class="ghost icon end" aria-label="Close" on.click={on.close()}>
        <Icon name={icons.x}/>
      </button>
    </header>
    <div class="tiles">
      for number, level in levels.all key number {
        is_won = saves.is_won(level.title)
        <button
          class="plain"
          class.won={is_won}
          aria-label={if is_won { "{level.title}, lit" } else { level.title }}
          aria-current={play.source == :level(number)}
          on.click={choose(:level(number))}
        >
          <span class="thumbnails">
            for i, drawing in level.drawings key i { <Thumbnail drawing={drawing}/> }
          </span>
          <span><small>"{number + 1}"</small> " {level.title}"</span>
        </button>
      }
      <button
        class="plain"
        aria-label="Studio"
        aria-current={play.source == :studio}
        on.click={choose(:studio)}
      >
        <span class="thumbnails"><Icon name={icons.sparkles}/></span>
        <span>"Studio " <small>"make your own"</small></span>
      </button>
    </div>
    <h3>"Endless"</h3>
    <div class="grades">
      for grade in Grade.all {
        <GradeChoice grade={grade} on.choose={choose(:endless(value))}/>
      }
    </div>
  </dialog.Dialog>
}

view GradeChoice(grade: Grade, on.choose: Id) {
  var typed = ""
  var is_refused = false
  live won = List
    .filled_by(last_number, i => i + 1)
    .filter(number => saves.is_won(Id { grade, number }.code()))

  fn open_typed() {
    if read_number(@typed) is some(number) {
      on.choose(Id { grade, number })
    } else {
      @is_refused = true
    }
  }

  <div class="grade">
    <button
      class="plain"
      aria-label={grade.title}
      aria-describedby="won-{grade.name}"
      aria-current={play.source is :endless(id) and id.grade == grade}
      on.click={on.choose(Id { grade, number: first_unwon(@won) })}
    >
      <strong>{grade.title}</strong>
      <small>{grade.summary}</small>
      <span id="won-{grade.name}">"{@won.size} of {last_number} won"</span>
    </button>
    <form on.submit={open_typed()}>
      <input
        inputmode="numeric"
        autocomplete="off"
        placeholder="Number"
        aria-label="{grade.title} number"
        aria-invalid={@is_refused}
        value={edit @typed}
        on.input={@is_refused = false}
      />
      <button aria-label="Open {grade.title} number">"Open"</button>
    </form>
    if @is_refused {
      <p
        class="danger"
        role="alert"
        id="refusal-{grade.name}"
        on.mount={Window.scroll_into_view("refusal-{grade.name}")}
      >
        "Type a whole number from 1 to {last_number}."
      </p>
    }
  </div>
}

view Thumbnail(drawing: Drawing) {
  <svg viewBox="-28 -25 56 50" aria-hidden="true">
    <g transform="scale(1 -1)">
      for i, shape in drawing.shapes key i { <polygon points={shape}/> }
    </g>
  </svg>
}
