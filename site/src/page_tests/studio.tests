// The picture that's in the studio stays the one that its maker meant.
import random
import test_tabs { BrowserTab, becomes_true, css, wait }
import ./helpers/opening { choose, open_level, open_page }
import ./helpers/player { Move, aim_sample, code_in, copy_link, dials, make }
import ./helpers/readouts { readings, time_shown }
import ./helpers/samples { sample_at_12_20, sample_at_noon }
import ./helpers/saved { saved_text }
import ../rules/gift
import ../rules/sun

with test_tabs

// The sample picture is made at noon, and the clock is then set to 12:20.
fn set_up() -> BrowserTab {
  tab = open_level("Studio")
  aim_sample(tab)
  tab.type("Time of day", "{sun.at(12, 20)}")
  tab
}

fn slopes(tab: BrowserTab) -> List<Text> { readings(tab)[..2] }

fn try_it(tab: BrowserTab) -> Text {
  tab.click("Try it")
  code_in(tab.address())
}

test "the link that's copied after Back is the puzzle that was tried" {
  tab = set_up()
  expect try_it(tab) == sample_at_12_20
  tab.back()
  expect time_shown(tab) == "12:20" and copy_link(tab) == sample_at_12_20
}

test "setting the clock alone doesn't change the picture's hour" {
  tab = set_up()
  tab.reload()
  expect time_shown(tab) == "12:00" and copy_link(tab) == sample_at_noon
}

test "a link's new hour is one step for Undo, and another tab follows it" {
  (first, second) = (set_up(), open_page())
  for _ in 0..2 { expect copy_link(first) == sample_at_12_20 }
  wait(50ms)
  expect time_shown(second) == "12:20"
  first.click("Undo")
  wait(50ms)
  for tab in [first, second] {
    expect time_shown(tab) == "12:00" and slopes(tab) == ["-6.8°", "18.8°"]
  }
}

test "a link empties another tab's Undo just when it changes the hour" {
  (first, second) = (set_up(), open_page())
  expect copy_link(second) == sample_at_noon and second.is_disabled("Undo")
  wait(50ms)
  expect first.is_enabled("Undo") and time_shown(first) == "12:20"
  second.type("Time of day", "{sun.at(12, 10)}")
  _ = try_it(second)
  wait(50ms)
  expect first.is_disabled("Undo") and time_shown(first) == "12:10"
}

test "a link that's copied before a move has ended adds no step to the move's own" {
  tab = set_up()
  tab.type("Spin", "5")
  expect copy_link(tab) == "44400_-680.1880.5_x_-1191.-563.118_x_x_x_x"
  wait(500ms)
  tab.click("Undo")
  expect time_shown(tab) == "12:00" and tab.value("Spin") == "98"
}

test "copying a link stops the clock, at the very second that a reload comes back to" {
  tab = set_up()
  tab.click("Let the clock run")
  wait(200ms)
  code = copy_link(tab)
  expect tab.is_visible("Let the clock run") and not code.starts_with("44400")
  wait(200ms)
  expect copy_link(tab) == code
  tab.reload()
  expect copy_link(tab) == code
}

test "a running clock goes round through the morning, and stops at the saved hour" {
  set_time_limit(120s)
  tab = set_up()
  tab.set_frame_rate(10)
  _ = copy_link(tab)
  tab.type("Time of day", "{sun.at(15, 50)}")
  tab.click("Let the clock run")
  expect becomes_true(5s, () => time_shown(tab).starts_with("8:"))
  expect becomes_true(20s, () => tab.is_visible("Let the clock run"))
  expect time_shown(tab) == "12:20" and copy_link(tab) == sample_at_12_20
}

// What a maker may have done last, before asking for a link.
type Prelude = set_clock | run_clock | move | undo

// The ways of coming back to the studio.
type Return = reload | other_tab | by_a_level

test "however the studio came by a link, it gives the same one when it's next opened" {
  set_time_limit(120s)
  (is_tried, seed) = (each(false, true), each(0..Return.all.size))
  tab = set_up()
  tab.set_frame_rate(10)
  var rng = random.new(seed)
  for round, prelude in Prelude.all {
    make(tab, gift.studio(), 0, Move.all[rng.below(Move.all.size)])
    tab.type("Time of day", "{sun.noon + rng.below(6) * 300}")
    match prelude {
      :set_clock => {}
      :run_clock => {
        tab.click("Let the clock run")
        wait(Duration.from_ms(200 + rng.below(200)))
      }
      :move => make(tab, gift.studio(), 0, Move.all[rng.below(Move.all.size)])
      :undo => tab.click("Undo")
    }

    code = if is_tried { try_it(tab) } else { copy_link(tab) }
    if is_tried { tab.back() }
    match Return.all[(seed + round) % Return.all.size] {
      :reload => tab.reload()
      :other_tab => {
        other = open_page()
        expect copy_link(other) == code
        other.close()
      }
      :by_a_level => for title in ["Kite", "Studio"] { choose(tab, title) }
    }

    expect copy_link(tab) == code
  }
}

const question = "Scatter your picture?"

test "Start over scatters the picture only when that's agreed to, and Undo brings it back" {
  tab = set_up()
  _ = copy_link(tab)
  made = dials(tab)
  tab.click("Start over")
  expect tab.is_visible(question) and tab.is_focused("Keep it")
  tab.press("left")
  tab.press("escape")
  expect not tab.is_visible(question) and dials(tab) == made
  tab.reload()
  expect copy_link(tab) == sample_at_12_20

  tab.click("Start over")
  tab.click("Scatter it")
  expect slopes(tab) == ["-7.4°", "9.8°"] and time_shown(tab) == "12:00"
  tab.click("Undo")
  expect slopes(tab) == ["-6.8°", "18.8°"] and time_shown(tab) == "12:20"
}

test "any answer but yes keeps the mirrors and the saved hour, and Undo too if the page stays" {
  answer = each("keep", "enter", "escape", "reload")
  tab = set_up()
  _ = copy_link(tab)
  tab.type("Time of day", "{sun.at(15, 0)}")
  saved = saved_text(tab)
  tab.click("Start over")
  match answer {
    "keep" => tab.click("Keep it")
    "reload" => tab.reload()
    else => tab.press(answer)
  }

  expect not tab.is_visible(question) and saved_text(tab) == saved
  if answer != "reload" { tab.click("Undo") }
  expect slopes(tab) == ["-6.8°", "18.8°"]
  expect time_shown(tab) == if answer == "reload" { "12:20" } else { "12:00" }
}

test "a move that hasn't ended when the question is asked is kept, and Escape doesn't drop it" {
  tab = open_level("Studio")
  tab.type("Spin", "5")
  tab.click("Start over")
  expect tab.is_visible(question)
  tab.press("escape")
  tab.reload()
  expect tab.value("Spin") == "5"
}

test "no key or wheel moves a shard while the question is open, even after a click outside it" {
  tab = set_up()
  made = dials(tab)
  tab.click("Start over")

  // The room can't hear the wheel from behind a modal dialog.
  expect tab.count(css("dialog:modal")) == 1
  for _ in 0..2 {
    for key in ["left", "up", "q", "n", "e", "ctrl+z"] { tab.press(key) }
    tab.scroll_by(css("dialog"), 0.0, 100.0)
    tab.point_at(css("dialog"), -100.0, -100.0)
    tab.pointer_down()
    tab.pointer_up()
  }

  tab.click("Keep it")
  expect dials(tab) == made
}

test "the question goes unanswered when Forward opens another puzzle" {
  tab = set_up()
  _ = try_it(tab)
  tab.back()
  tab.click("Start over")
  tab.forward()
  expect tab.is_visible("A gift of light") and not tab.is_visible(question)
  tab.back()
  expect copy_link(tab) == sample_at_12_20
}

test "Start over asks nothing in a new studio, or after a move in a level or a sent puzzle" {
  tab = open_level("Studio")
  tab.click("Start over")
  expect not tab.is_visible(question) and tab.is_disabled("Undo")
  choose(tab, "Sailboat")
  for address in ["/", "/?picture={sample_at_12_20}"] {
    tab.visit(address)
    start = dials(tab)
    tab.press("e")
    tab.click("Start over")
    expect not tab.is_visible(question) and dials(tab) == start
  }
}

test "Start over asks after the least turn of any one shard" {
  tab = open_level("Studio")
  for shard in 1..=7 {
    tab.click("Shard {shard}")
    tab.press_in(["Tilt", "Lean", "Spin"][shard % 3], "right")
    tab.click("Start over")
    expect tab.is_visible(question)
    tab.click("Scatter it")
  }
}

test "Undo brings back the hour of a picture that was made with no mirror moved" {
  tab = open_level("Studio")
  tab.type("Time of day", "{sun.at(12, 20)}")
  code = copy_link(tab)
  tab.click("Start over")
  expect not tab.is_visible(question) and time_shown(tab) == "12:00"
  tab.click("Undo")
  expect copy_link(tab) == code
}
