// Sending a picture from the studio, and opening one that was sent.
import browser
import icons { Icon }
import router
import widgets/toasts
import ./clock
import ./play
import ./rules/gift { Gift }
import ./rules/puzzle { Flaw }

live code_in_address = router.query("picture")

// Opens the picture that's in the address, and leaves it again when Back takes it out.
task follow_address {
  restart on @code_in_address

  if @code_in_address is some(code) {
    open_gift(code)
  } else if play.place is :sent(_) {
    play.open(play.last_played())
  }
}

fn open_gift(code: Str) {
  if Gift.read(code) is some(present) and flaw_of(present) is none {
    play.open(:sent(present))
  } else {
    toasts.show("That link is damaged, so its picture couldn't be opened.", kind: :error)
    router.replace("/")
  }
}

const studio_shards = gift.studio().shards

fn flaw_of(present: Gift) -> Flaw? {
  _ = present.puzzle(studio_shards) catch flaw { return flaw }
  none
}

table excuse(flaw: Flaw) -> Str {
  :dark    => "Aim a patch into the frame first."
  :blocked => "One shard is blocking another, so this can't be a puzzle yet."
}

action copy_link(code: Text) {
  skip if running

  if await Clipboard.write("{window.origin}/?picture={code}") {
    toasts.show("The link is copied.", kind: :success)
  } else {
    toasts.show("The link couldn't be copied. Press “Try it”, and copy the address.", kind: :error)
  }
}

pub view ShareControls() {
  live present = Gift.of(play.game, clock.time)
  live flaw = flaw_of(@present)
  live used = @present.settings.count(setting => setting is not none)

  <div class="share">
    <div class="row">
      <button class="primary" disabled={@flaw is not none} on.click={copy_link(@present.code())}>
        <Icon name={icons.link}/>"Copy a link"
      </button>
      <button disabled={@flaw is not none} on.click={router.push("/?picture={@present.code()}")}>
        "Try it"
      </button>
    </div>
    <p class="note">
      if @flaw is some(flaw) {
        {excuse(flaw)}
      } else {
        "The puzzle will have {@used.with_noun("shard", "shards")}."
      }
    </p>
  </div>
}
