// The ways in which a test opens the page.
import test_tabs { BrowserTab, open_blank_tab, wait }
import ./saved { progress_text, record_text, store_text }
import ../../rules/game { Game }

// Tabs share what's saved, unless they're in different browsers.
pub fn open_page(address: Str = "/", browser: Str = "tab", saved: Str? = none) -> BrowserTab {
  tab = open_blank_tab(browser: browser)
  tab.resize(1280, 800)
  if saved is not none { store_text(tab, saved) }
  tab.visit(address)
  wait(50ms)
  tab
}

pub fn open_touch_screen(width: Int, height: Int, address: Str = "/") -> BrowserTab {
  tab = open_blank_tab()
  tab.add_touch_screen()
  tab.resize(width, height)
  tab.visit(address)
  wait(50ms)
  tab
}

// Picks a level, a grade or the Studio in Levels.
pub fn choose(tab: BrowserTab, title: Str) {
  tab.click("Levels")
  tab.click(title)
}

pub fn open_level(title: Str) -> BrowserTab {
  tab = open_page()
  choose(tab, title)
  tab
}

pub fn open_saved(title: Str, game: Game) -> BrowserTab {
  open_page(saved: progress_text([record_text(title, game.settings)], last_played: title))
}
