import test_tabs { BrowserTab, css, open_blank_tab, wait }
import ./player { dials, fresh_endless, make, matches, open_level, open_page, time_shown, win }
import ../rules/game { Game }
import ../rules/sun

with test_tabs

const won = "The desk has its light."
const damaged = "That link is damaged, so its picture couldn't be opened."
const one_shard = "43200_-680.1880.98_x_x_x_x_x_x"

fn title(tab: BrowserTab) -> Text { tab.texts(css("aside h2")).join("") }

// What the dials say of a game's mirrors.
fn readings(game: Game) -> List<Text> {
  game.settings.map(
    it => "{(F64(it.tilt) / 100.0).to_fixed(1)}° {(F64(it.lean) / 100.0).to_fixed(1)}° {it.spin}°"
  )
}

test "an address opens its puzzle, which can be won with the pointer and leads to the next" {
  set_time_limit(120s)
  (code, name, next_code, next_name) = each(
    ("easy-999", "Easy 999", "easy-1", "Easy 1"),
    ("medium-500", "Medium 500", "medium-501", "Medium 501"),
    ("hard-1", "Hard 1", "hard-2", "Hard 2"),
  )
  (tab, game) = (open_page(address: "/?puzzle={code}"), fresh_endless(code))
  expect title(tab) == name and dials(tab) == readings(game) and not tab.is_visible(won)
  expect time_shown(tab) == sun.clock_text(game.puzzle.pictures[0].time)
  win(tab, game)
  expect tab.is_visible(won) and matches(tab).all(percent => percent == "100%")
  tab.click("Next puzzle")
  expect title(tab) == next_name and tab.address() == "/?puzzle={next_code}"
  expect not tab.is_visible(won) and tab.is_disabled("Undo")
  tab.back()
  expect title(tab) == name and tab.is_visible(won)
  tab.forward()
  expect title(tab) == next_name
}

test "the plain address opens the last level or the Studio, and never an endless puzzle" {
  last = each("Sailboat", "Studio")
  tab = open_level(last)
  tab.visit("/?puzzle=easy-7")
  make(tab, fresh_endless("easy-7").puzzle, 0, :drag)
  expect title(tab) == "Easy 7" and title(open_page()) == last
  tab.click("Levels")
  tab.click("Fish")
  expect title(tab) == "Fish" and tab.address() == "/"
  tab.back()
  expect title(tab) == "Easy 7"
}

test "a link sends the puzzle and none of its progress, and copying it isn't a move" {
  (tab, game) =
    (open_page(address: "/?puzzle=medium-500&from=a-friend"), fresh_endless("medium-500"))
  tab.type("Time of day", "{sun.at(15, 0)}")
  tab.click("Copy a link")
  expect tab.is_visible("The link is copied.") and tab.is_disabled("Undo")
  make(tab, game.puzzle, 2, :drag)
  tab.click("Copy a link")
  expect (tab.copied() else "").ends_with("/?puzzle=medium-500") and dials(tab) != readings(game)

  friend = open_blank_tab(browser: "friend")
  friend.resize(390, 800)
  friend.set_time_zone("Asia/Tokyo")
  friend.visit("/?puzzle=medium-500")
  picture = game.puzzle.pictures[0]
  expect friend.is_visible("{picture.name} at {sun.clock_text(picture.time)}")
  expect dials(friend) == readings(game)
  win(friend, game)
  expect matches(friend) == ["100%"]
}

test "any other value in the address is a damaged link" {
  code = each("hard-0", "hard-1000", "hard-012", "Hard-12", "tricky-3", "")
  tab = open_page(address: "/?puzzle={code}")
  expect tab.is_visible(damaged) and title(tab) == "Kite" and tab.address() == "/"
}

test "a sent picture in the address wins, whether or not the puzzle beside it is damaged" {
  tab = open_page(address: "/?puzzle={each("hard-12", "hard-0")}&picture={one_shard}")
  expect title(tab) == "A gift of light" and tab.count(css(".picker button")) == 1
  expect not tab.is_visible(damaged)
}

test "a damaged picture in the address wins too" {
  tab = open_page(address: "/?puzzle=hard-12&picture=43200")
  expect tab.is_visible(damaged) and title(tab) == "Kite" and tab.address() == "/"
}

test "Undo, Start over and other tabs work as in a level, and each puzzle has its own mirrors" {
  game = fresh_endless("hard-12")
  (tab, twin) = (open_page(address: "/?puzzle=hard-12"), open_page(address: "/?puzzle=hard-12"))
  neighbor = open_page(address: "/?puzzle=hard-13")
  make(tab, game.puzzle, 3, :drag)
  moved = dials(tab)
  expect moved != readings(game) and dials(twin) == moved
  tab.click("Start over")
  expect dials(tab) == readings(game) and dials(twin) == readings(game)
  tab.click("Undo")
  expect dials(tab) == moved and dials(twin) == moved
  neighbor.reload()
  expect dials(neighbor) == readings(fresh_endless("hard-13"))
}
