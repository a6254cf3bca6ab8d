// The picture that's in the studio stays the one that its maker meant.
import random
import test_tabs { BrowserTab, wait }
import ./player { Move, make, open_level, open_page, time_shown }
import ../rules/gift
import ../rules/sun

with test_tabs

const link_at_12_20 = "44400_-680.1880.98_x_-1191.-563.118_x_x_x_x"

// Shard 1 is aimed into the frame at noon. By 12:20 the sun has carried shard 3 in too.
fn set_up() -> BrowserTab {
  tab = open_level("Studio")
  tab.type("Tilt", "-680")
  tab.type("Lean", "1880")
  tab.type("Time of day", "{sun.at(12, 20)}")
  tab
}

fn code_in(link: Str) -> Text { link.cut('=').1 else panic("the link has no code") }

fn copy_link(tab: BrowserTab) -> Text {
  tab.set_clipboard("")
  tab.click("Copy a link")
  code_in(tab.copied() else "")
}

fn try_it(tab: BrowserTab) -> Text {
  tab.click("Try it")
  code_in(tab.address())
}

test "the link that's copied after Back is the puzzle that was tried" {
  tab = set_up()
  expect try_it(tab) == link_at_12_20
  tab.back()
  expect time_shown(tab) == "12:20" and copy_link(tab) == link_at_12_20
}

// What a maker may have done last, before asking for a link.
type Prelude = set_clock | run_clock | move | undo

// The ways of coming back to the studio.
type Return = reload | other_tab | by_a_level

test "however the studio came by a link, it gives the same one when it's next opened" {
  set_time_limit(120s)
  (is_tried, seed) = (each(false, true), each(0..Return.all.size))
  tab = set_up()
  tab.set_frame_rate(10)
  var rng = random.new(seed)
  for round, prelude in Prelude.all {
    make(tab, gift.studio(), 0, Move.all[rng.below(Move.all.size)])
    tab.type("Time of day", "{sun.noon + rng.below(6) * 300}")
    match prelude {
      :set_clock => {}
      :run_clock => {
        tab.click("Let the clock run")
        wait(Duration.from_ms(200 + rng.below(200)))
      }
      :move => make(tab, gift.studio(), 0, Move.all[rng.below(Move.all.size)])
      :undo => tab.click("Undo")
    }

    code = if is_tried { try_it(tab) } else { copy_link(tab) }
    if is_tried { tab.back() }
    match Return.all[(seed + round) % Return.all.size] {
      :reload => tab.reload()
      :other_tab => {
        other = open_page()
        expect copy_link(other) == code
        other.close()
      }
      :by_a_level => for title in ["Kite", "Studio"] {
        tab.click("Levels")
        tab.click(title)
      }
    }

    expect copy_link(tab) == code
  }
}
