// The picture that's in the studio stays the one that its maker meant.
import test_tabs { BrowserTab, wait }
import ./player { open_level, time_shown }
import ../rules/sun

with test_tabs

const link_at_12_20 = "44400_-680.1880.98_x_-1191.-563.118_x_x_x_x"

// Shard 1 is aimed into the frame at noon. By 12:20 the sun has carried shard 3 in too.
fn set_up() -> BrowserTab {
  tab = open_level("Studio")
  tab.type("Tilt", "-680")
  tab.type("Lean", "1880")
  tab.type("Time of day", "{sun.at(12, 20)}")
  tab
}

fn code_in(link: Str) -> Text { link.cut('=').1 else panic("the link has no code") }

fn copy_link(tab: BrowserTab) -> Text {
  tab.set_clipboard("")
  tab.click("Copy a link")
  code_in(tab.copied() else "")
}

fn try_it(tab: BrowserTab) -> Text {
  tab.click("Try it")
  code_in(tab.address())
}

test "the link that's copied after Back is the puzzle that was tried" {
  tab = set_up()
  expect try_it(tab) == link_at_12_20
  tab.back()
  expect time_shown(tab) == "12:20" and copy_link(tab) == link_at_12_20
}
