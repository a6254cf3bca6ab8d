// Reads back what the page shows, without changing it.
import test_tabs { BrowserTab, css }
import ../../camera { Camera }
import ../../rules/space { Point, point }

pub fn title(tab: BrowserTab) -> Text { tab.texts(css("aside h2")).join("") }

pub fn matches(tab: BrowserTab) -> List<Text> { tab.texts(css(".match")) }

pub fn time_shown(tab: BrowserTab) -> Text { tab.texts(css("time")).join("") }

pub fn notices(tab: BrowserTab) -> List<Text> { tab.texts(css(".notice span")) }

// The selected shard's number.
pub fn selected(tab: BrowserTab) -> Text { tab.texts(css(".picker [aria-pressed=true]")).join("") }

// The selected shard's tilt, lean and spin.
pub fn readings(tab: BrowserTab) -> List<Text> { tab.texts(css(".reading")) }

pub fn room() -> Text { css("#room") }

pub fn camera_of(tab: BrowserTab) -> Camera {
  box = tab.bounding_box(room())
  Camera(box.width, box.height)
}

// The red, green and blue of a pixel of the room.
pub fn pixel_color(tab: BrowserTab, pixel: Point) -> (Int, Int, Int) {
  color = tab.color_at(room(), pixel.x, pixel.y)
  (color.r, color.g, color.b)
}

// The same for a spot on the wall.
pub fn color_at(tab: BrowserTab, spot: Point) -> (Int, Int, Int) {
  pixel_color(tab, camera_of(tab).from_wall(spot))
}

pub fn is_lit(tab: BrowserTab, spot: Point) -> Bool { color_at(tab, spot).0 > 200 }

// A patch's number may cover its very middle, so this looks just below that.
pub fn has_patch(tab: BrowserTab, middle: Point) -> Bool { is_lit(tab, middle - point(0.0, 2.0)) }

pub fn glimpse(picture: Int) -> Text { css(".pictures li:nth-child({picture + 1}) .glimpse") }

// The color of a spot in the small view of a picture's frame, which is 60 by 48 centimeters.
pub fn glimpse_color(tab: BrowserTab, picture: Int, spot: Point) -> (Int, Int, Int) {
  color = tab.color_at(glimpse(picture), (30.0 + spot.x) * 1.5, (24.0 - spot.y) * 1.5)
  (color.r, color.g, color.b)
}
