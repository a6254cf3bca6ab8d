// Sending a picture from the studio, and opening its link.
import random
import test_tabs { BrowserTab, css, wait }
import ./helpers/opening { choose, open_level, open_page, open_saved }
import ./helpers/player { aim_sample, copy_link, drag, place, ring_at }
import ./helpers/readouts { camera_of, is_lit, matches, time_shown, title }
import ./helpers/samples {
  damaged, fresh_sent, fresh_studio, only_shard_4, read_gift, sample_at_noon,
}
import ../rules/brightness
import ../rules/game { aim }
import ../rules/light
import ../rules/space { Point, point }
import ../rules/sun

with test_tabs

fn share_note(tab: BrowserTab) -> Text { tab.texts(css(".share .note")).join("") }

// Drags a patch of the studio from where it starts.
fn bring(tab: BrowserTab, shard: Int, spot: Point) {
  studio = fresh_studio()
  start = ring_at(studio, shard, studio.settings[shard], sun.noon).center
  drag(tab, camera_of(tab).from_wall(start), camera_of(tab).from_wall(spot))
}

test "a picture from the studio is a puzzle for a friend, with just the shards that it uses" {
  tab = open_level("Studio")
  expect tab.is_disabled("Copy a link") and share_note(tab) == "Aim a patch into the frame first."
  bring(tab, 0, point(-5.0, 8.0))
  bring(tab, 6, point(5.0, 8.0))

  // The third patch starts with its tip in the frame.
  expect share_note(tab)
    == "The puzzle will have 2 shards. It leaves out shard 3, which is aimed outside the frame."
  code = copy_link(tab)
  expect tab.is_visible("The link is copied.")

  friend = open_page(address: "/?picture={code}", browser: "friend")
  expect title(friend) == "A gift of light" and friend.count(css(".picker button")) == 2
  game = fresh_sent(code)
  for shard in 0..2 { place(friend, game, shard) }
  expect matches(friend) == ["100%"]
  expect is_lit(friend, point(-5.0, 8.0)) and is_lit(friend, point(5.0, 8.0))
  friend.click("Make your own")
  expect title(friend) == "Studio" and friend.address() == "/"
}

test "a picture in which a shard blocks another can't be sent" {
  tab = open_level("Studio")
  bring(tab, 1, point(0.0, 10.0))
  bring(tab, 0, point(28.0, -22.0))
  expect share_note(tab) == "One shard is blocking another, so this can't be a puzzle yet."
  expect tab.is_disabled("Copy a link") and tab.is_disabled("Try it")
}

test "a picture can't be sent while it's blocked by a shard that it doesn't use" {
  tab = open_level("Studio")
  for (dial, value) in [("Tilt", "-610"), ("Lean", "3170"), ("Spin", "205")] {
    tab.type(dial, value)
  }

  expect tab.is_visible("Shard 2 is blocking the light of shard 1.")
  expect tab.is_disabled("Copy a link") and tab.is_disabled("Try it")
}

test "the studio says so when a patch that hangs into the frame won't be sent" {
  tab = open_level("Studio")
  bring(tab, 2, point(0.0, 0.0))
  expect share_note(tab) == "The puzzle will have 1 shard."
  bring(tab, 0, point(0.0, 25.0))
  expect is_lit(tab, point(1.0, 20.0))
  expect share_note(tab)
    == "The puzzle will have 1 shard. It leaves out shard 1, which is aimed outside the frame."
  bring(tab, 6, point(20.0, 25.0))
  expect share_note(tab).ends_with("shards 1 and 7, which are aimed outside the frame.")
}

test "each shard that lights the frame is either sent or named, and no other is" {
  set_time_limit(120s)
  var rng = random.new(each(0..6)), sill = fresh_studio()
  for shard in 0..7 {
    // The first is in the frame, and the rest are about its edge.
    edge = point(F64(rng.below(3) - 1) * 30.0, 24.0) + point(rng.float(), rng.float()) * 16.0 - 4.0
    aim(edit sill, shard, if shard == 0 { point(0.0, 10.0) } else { edge }, sun.noon)
  }

  tab = open_saved("Studio", sill)
  present = read_gift(copy_link(tab))
  warning = share_note(tab).cut('.').1 else ""
  for shard, patch in sill.patches(sun.noon) {
    lights_frame = brightness.measure(light.thrown([patch])).any(level => level > 0)
    expect warning.contains("{shard + 1}") == (lights_frame and present.settings[shard] is none)
  }
}

test "Back goes from trying a picture to the studio, at the hour when it was made" {
  tab = open_level("Studio")
  bring(tab, 0, point(-10.0, 8.0))
  tab.type("Time of day", "{sun.at(12, 20)}")
  tab.type("Spin", "5")
  tab.click("Try it")
  expect title(tab) == "A gift of light" and tab.is_visible("Picture at 12:20")
  tab.back()
  expect title(tab) == "Studio" and time_shown(tab) == "12:20" and tab.value("Spin") == "5"
}

test "Back and Forward step through an endless puzzle, the studio and a picture that's tried" {
  tab = open_level("Hard")
  choose(tab, "Studio")
  aim_sample(tab)
  tab.click("Try it")
  expect tab.address() == "/?picture={sample_at_noon}"
  for expected in ["Studio", "Hard 1"] {
    tab.back()
    expect title(tab) == expected
  }

  for expected in ["Studio", "A gift of light"] {
    tab.forward()
    expect title(tab) == expected
  }
}

test "a gift keeps its mirrors over a reload, and isn't reopened once it's been left" {
  tab = open_page(address: "/?picture={only_shard_4}")
  tab.type("Spin", "200")
  wait(500ms)
  tab.reload()
  expect title(tab) == "A gift of light" and tab.value("Spin") == "200"
  choose(tab, "Fish")
  tab.reload()
  expect title(tab) == "Fish"
}

test "a link that's cut short, or has no light in it, says so and opens the game" {
  tab = open_page(address: "/?picture={each("43200_x_x_x_-900.0", "43200_x_x_x_x_x_x_x")}")
  expect tab.is_visible(damaged)
  expect title(tab) == "Kite" and tab.address() == "/"
}
