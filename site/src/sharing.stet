// Sending a picture from the studio or an endless puzzle to a friend.
import icons { Icon }
import widgets/toasts
import ./address
import ./clock
import ./hours
import ./play
import ./rules/endless/id { Id }
import ./rules/game { Game }
import ./rules/gift { Gift }
import ./rules/puzzle { Flaw }
import ./rules/source { Source }
import ./rules/sun { Time }

type Offer = ready(Gift) | refused(Flaw)

fn offer_of(sill: Game, time: Time) -> Offer {
  present = Gift.of(sill, time) catch flaw { return :refused(flaw) }
  if present.flaw() is some(flaw) { :refused(flaw) } else { :ready(present) }
}

table excuse(flaw: Flaw) -> Str {
  :dark    => "Aim a patch into the frame first."
  :blocked => "One shard is blocking another, so this can't be a puzzle yet."
}

fn describe(present: Gift, sill: Game) -> Text {
  used = present.settings.count(setting => setting is not none)
  size = "The puzzle will have {used.with_noun("shard", "shards")}."
  numbers = present.left_out(sill).map(shard => "{shard + 1}")
  last = numbers.last() else return size
  others = numbers[..numbers.size - 1].join(", ")
  named = if others.is_empty() {
    "shard {last}, which is"
  } else {
    "shards {others} and {last}, which are"
  }

  "{size} It leaves out {named} aimed outside the frame."
}

// `advice` says how else to get the link, if the browser refuses to copy it.
fn copy_link(source: Source, advice: Str) {
  if await Clipboard.write(address.link_to(source)) {
    toasts.show("The link is copied.", kind: :success)
  } else {
    toasts.show("The link couldn't be copied. {advice}", kind: :error)
  }
}

pub action copy_endless_link(id: Id) {
  restart if running

  await copy_link(:endless(id), "Copy the page's address instead.")
}

pub action copy_studio_link(present: Gift) {
  restart if running

  await copy_link(:sent(present), "Press “Try it”, and copy the address.")
}

pub view PuzzleLink(id: Id) {
  <div class="row">
    <button class="small" on.click={copy_endless_link(id)}>
      <Icon name={icons.link}/>"Copy a link"
    </button>
  </div>
}

pub view ShareControls() {
  live offer = offer_of(play.game, clock.time)
  live is_ready = @offer is :ready(_)

  // A picture is given out only with its hour saved, so that the studio comes back to the same one.
  fn issue() -> Gift? {
    hours.keep_hour()
    if @offer is :ready(present) { present } else { none }
  }

  <div class="share">
    <div class="row">
      <button
        class="primary"
        disabled={not @is_ready}
        on.click={copy_studio_link(issue() else return)}
      >
        <Icon name={icons.link}/>"Copy a link"
      </button>
      <button disabled={not @is_ready} on.click={address.try_out(issue() else return)}>
        "Try it"
      </button>
    </div>
    <p class="note">
      match @offer {
        :ready(present) => "{describe(present, play.game)}"
        :refused(flaw) => "{excuse(flaw)}"
      }
    </p>
  </div>
}
