// Sending a picture from the studio or an endless puzzle, and opening one that was sent.
import browser
import icons { Icon }
import router
import widgets/toasts
import ./clock
import ./play
import ./rules/endless/id { Id }
import ./rules/game { Game }
import ./rules/gift { Gift }
import ./rules/puzzle { Flaw }
import ./rules/sun { Time }

live picture_in_address = router.query("picture")
live puzzle_in_address = router.query("puzzle")

// Opens what's in the address, and leaves it again when Back takes it out.
task follow_address {
  restart on @picture_in_address, @puzzle_in_address

  if @picture_in_address is some(code) {
    open_gift(code)
  } else if @puzzle_in_address is some(code) {
    open_endless(code)
  } else if play.source is :sent(_) | :endless(_) {
    play.open(play.last_played())
  }
}

fn open_gift(code: Str) {
  if Gift.read(code) is some(present) and present.flaw() is none {
    play.open(:sent(present))
  } else {
    refuse_link()
  }
}

// A puzzle that's chosen in the page is open before it's put in the address.
fn open_endless(code: Str) {
  id = Id.read(code) else return refuse_link()
  if play.source != :endless(id) { play.open(:endless(id)) }
}

fn refuse_link() {
  toasts.show("That link is damaged, so its picture couldn't be opened.", kind: :error)
  router.replace("/")
}

type Offer = ready(Gift) | refused(Flaw)

fn offer_of(sill: Game, time: Time) -> Offer {
  present = Gift.of(sill, time) catch flaw { return :refused(flaw) }
  if present.flaw() is some(flaw) { :refused(flaw) } else { :ready(present) }
}

table excuse(flaw: Flaw) -> Str {
  :dark    => "Aim a patch into the frame first."
  :blocked => "One shard is blocking another, so this can't be a puzzle yet."
}

fn describe(present: Gift, sill: Game) -> Text {
  used = present.settings.count(setting => setting is not none)
  size = "The puzzle will have {used.with_noun("shard", "shards")}."
  numbers = present.left_out(sill).map(shard => "{shard + 1}")
  last = numbers.last() else return size
  others = numbers[..numbers.size - 1].join(", ")
  named = if others.is_empty() {
    "shard {last}, which is"
  } else {
    "shards {others} and {last}, which are"
  }

  "{size} It leaves out {named} aimed outside the frame."
}

pub action copy_puzzle_link(id: Id) {
  restart if running

  if await Clipboard.write("{window.origin}/?puzzle={id.code()}") {
    toasts.show("The link is copied.", kind: :success)
  } else {
    toasts.show("The link couldn't be copied. Copy the page's address instead.", kind: :error)
  }
}

pub view PuzzleLink(id: Id) {
  <div class="row">
    <button class="small" on.click={copy_puzzle_link(id)}>
      <Icon name={icons.link}/>"Copy a link"
    </button>
  </div>
}

pub action copy_link(code: Text) {
  restart if running

  if await Clipboard.write("{window.origin}/?picture={code}") {
    toasts.show("The link is copied.", kind: :success)
  } else {
    toasts.show("The link couldn't be copied. Press “Try it”, and copy the address.", kind: :error)
  }
}

pub view ShareControls() {
  live offer = offer_of(play.game, clock.time)
  live is_ready = @offer is :ready(_)

  // A code is given out only with its hour saved, so that the studio comes back to the same one.
  fn issue_code() -> Text? {
    play.keep_hour()
    if @offer is :ready(present) { present.code() } else { none }
  }

  <div class="share">
    <div class="row">
      <button
        class="primary"
        disabled={not @is_ready}
        on.click={copy_link(issue_code() else return)}
      >
        <Icon name={icons.link}/>"Copy a link"
      </button>
      <button
        disabled={not @is_ready}
        on.click={router.push("/?picture={issue_code() else return}")}
      >
        "Try it"
      </button>
    </div>
    <p class="note">
      match @offer {
        :ready(present) => "{describe(present, play.game)}"
        :refused(flaw) => "{excuse(flaw)}"
      }
    </p>
  </div>
}
