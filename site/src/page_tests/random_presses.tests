// These click, type and reload at random, and fail if the page panics or hangs.
import test_tabs
import ./helpers/opening { open_level, open_page }

with test_tabs

test "random presses never break the page" {
  set_time_limit(120s)
  tab = open_level(each("Hat trick", "Studio"))
  tab.set_frame_rate(4)
  tab.run_random_steps(60)
}

test "random presses never break an endless puzzle" {
  set_time_limit(120s)
  tab = open_page(address: "/?puzzle=hard-7")
  tab.set_frame_rate(4)
  tab.run_random_steps(60)
}
