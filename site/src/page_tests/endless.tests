// Choosing, playing and sending the endless puzzles.
import test_tabs { BrowserTab, css, open_blank_tab, wait }
import ./helpers/opening { choose, open_level, open_page }
import ./helpers/player { dials, make, win }
import ./helpers/readouts { matches, time_shown, title }
import ./helpers/samples { damaged, fresh_endless, sample_at_noon, victory }
import ./helpers/saved { progress_text, record_text }
import ../rules/endless/id { Grade }
import ../rules/game { Game }
import ../rules/sun

with test_tabs

// What the dials say of a game's mirrors.
fn dials_of(game: Game) -> List<Text> {
  game.settings.map(
    it => "{(F64(it.tilt) / 100.0).to_fixed(1)}° {(F64(it.lean) / 100.0).to_fixed(1)}° {it.spin}°"
  )
}

test "an address opens its puzzle, which can be won with the pointer and leads to the next" {
  set_time_limit(120s)
  (code, name, next_code, next_name) = each(
    ("easy-999", "Easy 999", "easy-1", "Easy 1"),
    ("medium-500", "Medium 500", "medium-501", "Medium 501"),
    ("hard-1", "Hard 1", "hard-2", "Hard 2"),
  )
  (tab, game) = (open_page(address: "/?puzzle={code}"), fresh_endless(code))
  expect title(tab) == name and dials(tab) == dials_of(game) and not tab.is_visible(victory)
  expect time_shown(tab) == sun.clock_text(game.puzzle.pictures[0].time)
  win(tab, game)
  expect tab.is_visible(victory) and matches(tab).all(percent => percent == "100%")
  tab.click("Next puzzle")
  expect title(tab) == next_name and tab.address() == "/?puzzle={next_code}"
  expect not tab.is_visible(victory) and tab.is_disabled("Undo")
  tab.back()
  expect title(tab) == name and tab.is_visible(victory)
  tab.forward()
  expect title(tab) == next_name
}

test "the plain address opens the last level or the Studio, and never an endless puzzle" {
  last = each("Sailboat", "Studio")
  tab = open_level(last)
  tab.visit("/?puzzle=easy-7")
  make(tab, fresh_endless("easy-7").puzzle, 0, :drag)
  expect title(tab) == "Easy 7" and title(open_page()) == last
  choose(tab, "Fish")
  expect title(tab) == "Fish" and tab.address() == "/"
  tab.back()
  expect title(tab) == "Easy 7"
}

test "a link sends the puzzle and none of its progress, and copying it isn't a move" {
  set_time_limit(120s)
  (tab, game) =
    (open_page(address: "/?puzzle=medium-500&from=a-friend"), fresh_endless("medium-500"))
  tab.type("Time of day", "{sun.at(15, 0)}")
  tab.click("Copy a link")
  expect tab.is_visible("The link is copied.") and tab.is_disabled("Undo")
  make(tab, game.puzzle, 2, :drag)
  tab.click("Copy a link")
  expect (tab.copied() else "").ends_with("/?puzzle=medium-500") and dials(tab) != dials_of(game)

  friend = open_blank_tab(browser: "friend")
  friend.resize(390, 800)
  friend.set_time_zone("Asia/Tokyo")
  friend.visit("/?puzzle=medium-500")
  picture = game.puzzle.pictures[0]
  expect friend.is_visible("{picture.name} at {sun.clock_text(picture.time)}")
  expect dials(friend) == dials_of(game)
  win(friend, game)
  expect matches(friend) == ["100%"]
}

test "any other value in the address is a damaged link" {
  code = each("hard-0", "hard-1000", "hard-012", "Hard-12", "tricky-3", "")
  tab = open_page(address: "/?puzzle={code}")
  expect tab.is_visible(damaged) and title(tab) == "Kite" and tab.address() == "/"
}

test "a sent picture in the address wins, whether or not the puzzle beside it is damaged" {
  tab = open_page(address: "/?puzzle={each("hard-12", "hard-0")}&picture={sample_at_noon}")
  expect title(tab) == "A gift of light" and tab.count(css(".picker button")) == 1
  expect not tab.is_visible(damaged)
}

test "a damaged picture in the address wins too" {
  tab = open_page(address: "/?puzzle=hard-12&picture=43200")
  expect tab.is_visible(damaged) and title(tab) == "Kite" and tab.address() == "/"
}

test "Undo, Start over and other tabs work as in a level, and each puzzle has its own mirrors" {
  set_time_limit(120s)
  game = fresh_endless("hard-12")
  (tab, twin) = (open_page(address: "/?puzzle=hard-12"), open_page(address: "/?puzzle=hard-12"))
  neighbor = open_page(address: "/?puzzle=hard-13")
  make(tab, game.puzzle, 3, :drag)
  moved = dials(tab)
  expect moved != dials_of(game) and dials(twin) == moved
  tab.click("Start over")
  expect dials(tab) == dials_of(game) and dials(twin) == dials_of(game)
  tab.click("Undo")
  expect dials(tab) == moved and dials(twin) == moved
  neighbor.reload()
  expect dials(neighbor) == dials_of(fresh_endless("hard-13"))
}

fn open_number(tab: BrowserTab, grade: Str, typed: Str) {
  tab.click("Levels")
  tab.type("{grade} number", typed)
  tab.click("Open {grade} number")
}

fn wins(tab: BrowserTab) -> List<Text> { tab.texts(css(".grade > button span")) }

test "a grade opens its lowest unwon number, and counts its wins apart from the levels" {
  set_time_limit(120s)
  tab = open_page()
  choose(tab, "Easy")
  expect title(tab) == "Easy 1" and tab.address() == "/?puzzle=easy-1"
  expect tab.count(css(".picker button")) == 4
  win(tab, fresh_endless("easy-1"))
  tab.click("Next puzzle")
  expect title(tab) == "Easy 2"
  tab.click("Levels")
  expect wins(tab) == ["1 of 999 won", "0 of 999 won", "0 of 999 won"]
  expect tab.is_visible("0 of 11 lit")
  tab.click("Close")

  open_number(tab, "Easy", "3")
  win(tab, fresh_endless("easy-3"))
  tab.click("Start over")
  choose(tab, "Easy")
  expect title(tab) == "Easy 2"

  open_number(tab, "Easy", "999")
  win(tab, fresh_endless("easy-999"))
  tab.click("Next puzzle")
  expect title(tab) == "Easy 1" and tab.is_visible(victory)
  tab.click("Levels")
  expect wins(tab)[0] == "3 of 999 won"
}

test "with every puzzle won but one, that one opens, and the other grades open at 1" {
  set_time_limit(120s)
  settings = fresh_endless("medium-1").settings
  records = Grade.all.flat_map(grade => {
    List.filled_by(999, i => {
      record_text("{grade.name}-{i + 1}", settings, is_won: grade != :hard or i != 998)
    })
  })

  tab = open_page(saved: progress_text(records))
  tab.click("Levels")
  expect wins(tab) == ["999 of 999 won", "999 of 999 won", "998 of 999 won"]
  tab.click("Hard")
  expect title(tab) == "Hard 999"
  choose(tab, "Medium")
  expect title(tab) == "Medium 1"
}

test "a puzzle that's opened by its number keeps a move over a reload, and Back leaves it" {
  (tab, game) = (open_level("Sailboat"), fresh_endless("medium-500"))
  open_number(tab, "Medium", "500")
  make(tab, game.puzzle, 4, :drag)
  moved = dials(tab)
  tab.reload()
  expect title(tab) == "Medium 500" and dials(tab) == moved and moved != dials_of(game)

  // Choosing the puzzle that's open adds nothing for Back to step through.
  open_number(tab, "Medium", "500")
  tab.back()
  expect title(tab) == "Sailboat" and tab.address() == "/"
}

test "a number that isn't a whole one from 1 to 999 is refused with a sentence" {
  tab = open_page()
  open_number(tab, "Hard", each("0", "1000", "2.5", ""))
  expect tab.is_visible("Type a whole number from 1 to 999.")
  expect title(tab) == "Kite" and tab.address() == "/"
  tab.type("Hard number", "12")
  expect not tab.is_visible("Type a whole number from 1 to 999.")
  tab.press_in("Hard number", "left")
  expect tab.is_disabled("Undo")
  tab.press_in("Hard number", "enter")
  expect title(tab) == "Hard 12"
}

test "a puzzle can be chosen from a sent picture whose address already names it" {
  tab = open_page(address: "/?puzzle=hard-1&picture={sample_at_noon}")
  choose(tab, "Hard")
  tab.reload()
  expect title(tab) == "Hard 1" and tab.address() == "/?puzzle=hard-1"
}

test "the Studio's question goes unanswered when Back opens an endless puzzle" {
  tab = open_page(address: "/?puzzle=easy-5")
  choose(tab, "Studio")
  tab.press("e")
  tab.click("Start over")
  expect tab.is_visible("Scatter it")
  tab.back()
  expect title(tab) == "Easy 5" and not tab.is_visible("Scatter it")
}

test "on a phone, Levels fits, and a refusal is brought into view" {
  tab = open_page()
  tab.resize(360, 740)
  open_number(tab, each("Easy", "Hard"), "0")
  wait(1s)
  (sheet, refusal) = (tab.bounding_box(css("dialog")), tab.bounding_box(css(".grade p")))
  expect not tab.overflows_horizontally(css("dialog"))
  expect sheet.y <= refusal.y and refusal.y + refusal.height <= sheet.y + sheet.height
}
