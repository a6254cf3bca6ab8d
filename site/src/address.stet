// The page's address, which may name a sent picture or an endless puzzle. Only this file reads or
// writes it.
import browser
import router
import widgets/toasts
import ./play
import ./rules/endless/id { Id }
import ./rules/gift { Gift }
import ./rules/source { Source }

live picture_code = router.query("picture")
live puzzle_code = router.query("puzzle")

// The levels and the studio share the plain address, which opens the last of them to be played.
fn address_of(source: Source) -> Href {
  match source {
    :sent(present) => "/?picture={present.code()}"
    :endless(id) => "/?puzzle={id.code()}"
    :level(_) | :studio => "/"
  }
}

// The whole address, to send to someone.
pub fn link_to(source: Source) -> Text { "{window.origin}{address_of(source)}" }

// Opens a puzzle that's chosen in the page. The address follows, or a reload would go back to the
// one that it named.
pub fn go_to(chosen: Source) {
  play.open(chosen)
  is_in_address = match chosen {
    :sent(present) => @picture_code == present.code()
    :endless(id) => @puzzle_code == id.code() and @picture_code is none
    :level(_) | :studio => router.url == "/"
  }

  if not is_in_address { router.push(address_of(chosen)) }
}

// A picture is tried by following its link, just as a friend would.
pub fn try_out(present: Gift) { router.push(address_of(:sent(present))) }

// Opens what's in the address, and leaves it again when Back takes it out.
task follow_address {
  restart on @picture_code, @puzzle_code

  if @picture_code is some(code) {
    open_gift(code)
  } else if @puzzle_code is some(code) {
    open_endless(code)
  } else if play.source is :sent(_) | :endless(_) {
    go_to(play.last_played())
  }
}

fn open_gift(code: Str) {
  if Gift.read(code) is some(present) and present.flaw() is none {
    play.open(:sent(present))
  } else {
    refuse_link()
  }
}

// A puzzle that's chosen in the page is open before it's put in the address.
fn open_endless(code: Str) {
  id = Id.read(code) else return refuse_link()
  if play.source != :endless(id) { play.open(:endless(id)) }
}

fn refuse_link() {
  toasts.show("That link is damaged, so its picture couldn't be opened.", kind: :error)
  router.replace("/")
}
