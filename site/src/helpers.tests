import test_tabs { BrowserTab, TestColor, css, open_blank_tab, wait }
import ./rules/shove { Shove }

pub const room_canvas = css("#room")

pub fn open_game(address: Str = "/") -> BrowserTab {
  tab = open_blank_tab()
  tab.set_frame_rate(5)
  tab.visit(address)
  tab
}

pub fn open_on_touch_screen(width: Int, height: Int) -> BrowserTab {
  tab = open_blank_tab()
  tab.add_touch_screen()
  tab.resize(width, height)
  tab.set_frame_rate(5)
  tab.visit("/")
  tab
}

pub fn set_aim(tab: BrowserTab, aim: Shove) {
  tab.type("Direction", "{aim.bearing}")
  tab.type("Strength", "{aim.strength}")
}

pub fn play(tab: BrowserTab, aim: Shove) {
  set_aim(tab, aim)
  tab.click("Shove")
  wait(6s)
}

// Where a point of the room is on a wide canvas, which shows 22 units of wall on each side.
pub fn on_canvas(tab: BrowserTab, x: F64, y: F64) -> (F64, F64) {
  scale = tab.bounding_box(room_canvas).width / 1004.0
  ((x + 22.0) * scale, (y + 22.0) * scale)
}

pub fn color_in_room(tab: BrowserTab, x: F64, y: F64, layer: Str = "#room") -> TestColor {
  wait(250ms)
  (across, down) = on_canvas(tab, x, y)
  tab.color_at(css(layer), across, down)
}

pub fn shown_charge(tab: BrowserTab) -> Text { tab.texts(css("#charge")).join("") }
pub fn headline(tab: BrowserTab) -> Text { tab.texts(css(".outcome strong")).join("") }

pub fn shown_aim(tab: BrowserTab) -> List<Text> { tab.texts(css(".dial b")) }

pub fn point_in_room(tab: BrowserTab, x: F64, y: F64) {
  (across, down) = on_canvas(tab, x, y)
  tab.point_at(room_canvas, across, down)
}

// Presses at one point of the room and moves to another, without letting go.
pub fn drag_in_room(tab: BrowserTab, from: (F64, F64), to: (F64, F64)) {
  point_in_room(tab, from.0, from.1)
  tab.pointer_down()
  point_in_room(tab, to.0, to.1)
}

pub fn choose_room(tab: BrowserTab, name: Str) {
  tab.click("Rooms")
  tab.click(css("dialog button", showing: name))
}

pub fn room_title(tab: BrowserTab) -> Text { tab.texts(css(".brief h2")).join("") }

// Whether a tag is painted here. A rug's is 26 in from its bottom right corner, and any other's 9.
pub fn has_tag(tab: BrowserTab, x: F64, y: F64, layer: Str = "#backdrop") -> Bool {
  color_in_room(tab, x + 3.0, y + 3.0, layer: layer) == TestColor { r: 255, g: 209, b: 102, a: 255 }
}

// The same for a pin, which takes a tag's place.
pub fn has_pin(tab: BrowserTab, x: F64, y: F64, layer: Str = "#backdrop") -> Bool {
  color_in_room(tab, x, y, layer: layer) == TestColor { r: 155, g: 227, b: 181, a: 255 }
}

pub fn click_in_room(tab: BrowserTab, x: F64, y: F64) {
  point_in_room(tab, x, y)
  tab.pointer_down()
  tab.pointer_up()
}
