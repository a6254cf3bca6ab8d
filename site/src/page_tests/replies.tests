// A picture that was sent and won can be changed in the studio.
import test_tabs { BrowserTab, css, wait }
import ./helpers/opening { open_level, open_page }
import ./helpers/player { aim_sample, code_in, copy_link, dials, drag, place, ring_at, win }
import ./helpers/readouts { camera_of, has_patch, matches, readings, selected, time_shown, title }
import ./helpers/samples {
  fresh, fresh_endless, fresh_sent, fresh_studio, only_shard_4, read_gift, sample_at_noon,
  three_shards, victory,
}
import ./helpers/saved { saved_settings, saved_text }
import ../rules/brightness
import ../rules/game { Game }
import ../rules/gift
import ../rules/space { point }

with test_tabs

const change = "Change this picture"
const question = "Replace your Studio picture?"

const seven_shards = "39600_-900.2670.0_-890.2490.50_-1140.1630.100_-1100.1030.150_-1140.440.200_-890.-500.250_-900.-670.300"

fn win_sent(tab: BrowserTab, code: Str) {
  tab.visit("/?picture={code}")
  wait(50ms)
  expect title(tab) == "A gift of light" and not tab.is_visible(change)
  game = fresh_sent(code)
  for shard in 0..game.settings.size { place(tab, game, shard) }
  expect matches(tab) == ["100%"]
}

fn open_won(code: Str) -> BrowserTab {
  tab = open_page()
  win_sent(tab, code)
  tab
}

// The studio as the page has saved it.
fn saved_studio(tab: BrowserTab) -> Game {
  var sill = fresh_studio()
  sill.restore(saved_settings(tab, "Studio"))
  sill
}

test "a sent picture that's been won opens in the studio, with the other shards beside the frame" {
  tab = open_won(sample_at_noon)
  tab.click(change)
  expect title(tab) == "Studio" and tab.address() == "/" and time_shown(tab) == "12:00"
  expect tab.count(css(".picker button")) == 7 and selected(tab) == "1"
  expect readings(tab) == ["-6.8°", "18.8°", "98°"]
  for patch in saved_studio(tab).patches(43200)[1..] {
    middle = patch?.whole.center() else panic("a shard throws nothing")
    expect not brightness.frame().contains(middle) and has_patch(tab, middle)
  }
}

test "the shards get their studio numbers, and the link's hour is saved, though the clock ran" {
  tab = open_won(three_shards)
  expect tab.texts(css(".picker button")) == ["1", "2", "3"]
  tab.click("Let the clock run")
  wait(500ms)
  expect time_shown(tab) != "13:30" and tab.is_visible("Stop the clock")
  tab.click(change)
  wait(500ms)
  expect time_shown(tab) == "13:30" and tab.is_visible("Let the clock run") and selected(tab) == "2"
  rows = dials(tab)
  expect [rows[1], rows[3], rows[5]]
    == ["-8.1° 0.4° 40°", "-11.9° -15.3° 200°", "-8.0° -28.9° 310°"]
  tab.reload()
  expect copy_link(tab) == three_shards
}

test "sliding the clock away and back leaves the link as it was, to the second" {
  tab = open_won(three_shards)
  tab.click(change)
  for time in ["48000", "48600"] { tab.type("Time of day", time) }
  expect copy_link(tab) == three_shards
  tab.type("Time of day", "48300")
  expect copy_link(tab).starts_with("48300_")
}

test "a spare that's dragged in is added to the picture, and the rest are as they were sent" {
  set_time_limit(120s)
  (width, height) = each((1280, 800), (360, 740))
  tab = open_won(three_shards)
  tab.resize(width, height)
  tab.click(change)
  tab.reload()
  wait(50ms)
  (sill, lens) = (saved_studio(tab), camera_of(tab))
  start = ring_at(sill, 4, sill.settings[4], 48630).center
  drag(tab, lens.from_wall(start), lens.from_wall(point(0.0, 0.0)))
  tab.click("Try it")
  expect tab.is_visible("Picture at 13:30") and tab.count(css(".picker button")) == 4
  var answer = read_gift(code_in(tab.address()))
  expect answer.settings[4].take() is not none and answer.code() == three_shards
}

test "a win that's a little off gives the link's setting, and Back returns to it as it was" {
  set_time_limit(120s)
  tab = open_won(seven_shards)
  tab.click("Shard 4, in place")
  tab.type("Spin", "151")
  wait(500ms)
  expect matches(tab) == ["99%"]
  won = dials(tab)
  tab.click(change)
  expect dials(tab)[3] == "-11.0° 10.3° 150°" and copy_link(tab) == seven_shards
  tab.back()
  expect title(tab) == "A gift of light" and tab.is_visible(change) and matches(tab) == ["99%"]
  expect dials(tab) == won and won[3] == "-11.0° 10.3° 151°"
}

test "Make your own leaves the studio as it was, and the button goes when the win does" {
  start = dials(open_level("Studio"))
  tab = open_won(sample_at_noon)
  tab.click("Make your own")
  expect title(tab) == "Studio" and dials(tab) == start
  tab.back()
  expect tab.is_visible(change)
  tab.click("Start over")
  expect not tab.is_visible(change)
}

test "a level or an endless puzzle that's won has no such button" {
  (address, game) = each(("/", fresh("Kite")), ("/?puzzle=easy-1", fresh_endless("easy-1")))
  tab = open_page(address: address)
  win(tab, game)
  expect tab.is_visible(victory) and not tab.is_visible(change)
}

test "both buttons fit a phone side by side, and the help explains the new one" {
  (width, height) = each((360, 740), (740, 360))
  tab = open_won(sample_at_noon)
  tab.resize(width, height)
  wait(50ms)
  for target in [css("html"), css("aside"), "Make your own", change] {
    expect not tab.overflows_horizontally(target)
  }

  (left, right) = (tab.bounding_box("Make your own"), tab.bounding_box(change))
  expect left.y == right.y and left.y + left.height <= F64(height)
  expect 0.0 <= left.x and left.x + left.width < right.x and right.x + right.width <= F64(width)
  tab.click("Make your own")
  expect title(tab) == "Studio"
  tab.back()
  tab.click(change)
  expect copy_link(tab) == sample_at_noon
  tab.click("How to play")
  expect tab.has_text(css("dialog"), "“{change}” opens it in the Studio")
}

test "a spare that had to be turned away is dragged up from the sill" {
  code = "43200_-1075.2434.112_x_x_x_x_x_x"
  tab = open_won(code)
  tab.click(change)
  expect copy_link(tab) == code
  tab.click("Shard 2")
  expect tab.is_visible("Shard 2 misses the wall. Drag it up from the sill.")
  (lens, spot) = (camera_of(tab), point(-20.0, 15.0))
  drag(tab, lens.from_sill(gift.studio().shards[1].pivot), lens.from_wall(spot))
  wait(50ms)
  expect has_patch(tab, spot)
}

test "a shard that an edited link aims outside the frame isn't the one that's selected" {
  tab = open_won("43200_7000.0.0_x_x_-900.0.30_x_x_x")
  tab.click(change)
  expect selected(tab) == "4" and copy_link(tab) == only_shard_4
}

// The studio has a picture of the player's own, at 12:20, when a sent one is won.
fn open_won_over_own() -> (BrowserTab, Text) {
  tab = open_level("Studio")
  aim_sample(tab)
  tab.type("Time of day", "44400")
  own = copy_link(tab)
  win_sent(tab, three_shards)
  (tab, own)
}

test "a picture that's in the studio is replaced only after a yes, and Undo brings it back" {
  (tab, own) = open_won_over_own()
  tab.click(change)
  expect tab.is_visible(question) and tab.is_focused("Keep it")
  tab.click("Replace it")
  expect tab.address() == "/" and selected(tab) == "2" and copy_link(tab) == three_shards
  tab.click("Undo")
  expect tab.is_disabled("Undo")
  tab.reload()
  expect copy_link(tab) == own
}

test "any other answer keeps that picture, and all else that's saved" {
  set_time_limit(120s)
  answer = each("keep", "enter", "escape", "reload", "back")
  (tab, own) = open_won_over_own()
  saved = saved_text(tab)
  tab.click(change)
  expect tab.is_visible(question)
  tab.press("e")
  match answer {
    "keep" => tab.click("Keep it")
    "reload" => tab.reload()
    "back" => tab.back()
    else => tab.press(answer)
  }

  wait(500ms)
  expect not tab.is_visible(question) and saved_text(tab) == saved
  if answer != "back" { tab.click("Make your own") }
  expect copy_link(tab) == own
}

test "a second press asks only if the studio has changed since the first" {
  tab = open_won(sample_at_noon)
  for _ in 0..2 {
    tab.click(change)
    expect title(tab) == "Studio" and not tab.is_visible(question)
    tab.back()
  }

  tab.forward()
  if each(false, true) {
    tab.click("Shard 7")
    tab.press_in("Spin", "right")
  } else {
    tab.type("Time of day", "43500")
    _ = copy_link(tab)
  }

  tab.back()
  tab.click(change)
  expect tab.is_visible(question)
}

test "a picture that's made in another tab is asked about, and that tab follows a yes" {
  set_time_limit(120s)
  maker = open_level("Studio")
  tab = open_won(three_shards)
  maker.press("e")
  wait(500ms)
  tab.click(change)
  tab.click("Replace it")
  wait(50ms)
  expect time_shown(maker) == "13:30" and dials(maker) == dials(tab)
  expect maker.is_disabled("Undo") and tab.is_enabled("Undo")
}

test "the picture arrives even when the browser can't save it" {
  tab = open_won(three_shards)
  tab.set_storage_full(true)
  tab.click(change)
  wait(50ms)
  expect time_shown(tab) == "13:30" and copy_link(tab) == three_shards
}
