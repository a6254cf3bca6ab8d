// The dialog that explains the game.
import icons { Icon }
import widgets/dialog
import widgets/shortcuts
import ./keys
import ./rules/brightness { pass_mark }
import ./rules/endless/id { last_number }

pub view Help(on.close) {
  <dialog.Dialog class="help" aria-label="How to play" on.close={on.close()}>
    <header class="row">
      <h2>"How to play"</h2>
      <button class="ghost icon end" aria-label="Close" on.click={on.close()}>
        <Icon name={icons.x}/>
      </button>
    </header>
    <div class="help-columns">
      <div>
        <p>
          "You're at the window, with the sun behind you. Each shard on the sill throws a patch of it on the wall."
        </p>
        <p>
          <strong>"Aim"</strong>" by dragging a patch, its number, or the shard that throws it."
        </p>
        <p>
          <strong>"Spin"</strong>
          " by dragging the knob on its ring, or with the mouse wheel. A patch that's nearly right slips into place."
        </p>
        <p>
          <strong>"Fill the picture."</strong>
          " Its paler parts need patches to overlap. Light that spills inside the frame counts against you, and {pass_mark}% wins."
        </p>
        <p>
          <strong>"Mind the clock."</strong>
          " Each picture is judged at its own hour. Where there are two, one setting of the mirrors has to make both."
        </p>
        <p>
          <strong>"Watch both."</strong>
          " Each of two pictures has a small view of its target and your light at its hour. A shard may serve both, and then Hint and slipping into place go by the one nearest the clock."
        </p>
        <p>
          <strong>"Endless"</strong>
          ", in Levels, has {last_number} puzzles in each of three grades. A number is the same puzzle for everyone, so you can send a link to one."
        </p>
        <p>
          <strong>"Answer a friend."</strong>
          " Once you've won a picture from a link, “Change this picture” opens it in the Studio, where you can add to it and send it back."
        </p>
      </div>
      <shortcuts.Sheet commands={keys.commands}/>
    </div>
  </dialog.Dialog>
}
