// Points at the room, and reads its pixels. Every place here is in the room's own units.
import test_tabs { BrowserTab, TestColor, css, wait }
import ../rules/vector { Vector }

pub const room_canvas = css("#room")

// A wide canvas shows 22 units of wall on each side of the room's 960.
fn scale_of(tab: BrowserTab) -> F64 { tab.bounding_box(room_canvas).width / 1004.0 }
fn to_pixels(x: F64, y: F64, scale: F64) -> (F64, F64) { ((x + 22.0) * scale, (y + 22.0) * scale) }

// Where a point of the room is on a wide canvas.
pub fn on_canvas(tab: BrowserTab, x: F64, y: F64) -> (F64, F64) { to_pixels(x, y, scale_of(tab)) }

pub fn point_in_room(tab: BrowserTab, x: F64, y: F64) {
  (across, down) = on_canvas(tab, x, y)
  tab.point_at(room_canvas, across, down)
}

pub fn click_in_room(tab: BrowserTab, x: F64, y: F64) {
  point_in_room(tab, x, y)
  tab.pointer_down()
  tab.pointer_up()
}

// Presses at one point of the room and moves to another, without letting go.
pub fn drag_in_room(tab: BrowserTab, from: (F64, F64), to: (F64, F64)) {
  point_in_room(tab, from.0, from.1)
  tab.pointer_down()
  point_in_room(tab, to.0, to.1)
}

// For reading many pixels of one frame. It measures the canvas once, and lets no time pass.
pub type Picture { tab: BrowserTab, layer: Text, scale: F64 }

pub fn Picture.new(tab: BrowserTab, layer: Str = "#room") -> Picture {
  Picture { tab, layer: css(layer), scale: scale_of(tab) }
}

pub fn Picture.color_at(self, point: Vector) -> TestColor {
  (across, down) = to_pixels(point.x, point.y, @scale)
  @tab.color_at(@layer, across, down)
}

// What's painted at each point of a grid, whose rows and columns are `pitch` apart.
pub fn Picture.grid(
  self,
  left: F64,
  top: F64,
  columns: Int,
  rows: Int,
  pitch: F64,
) -> List<TestColor> {
  List.filled_by(columns * rows, i => {
    @color_at(Vector { x: left + F64(i % columns) * pitch, y: top + F64(i / columns) * pitch })
  })
}

// The picture once a frame has been painted, at the five a second that the tests use.
pub fn next_picture(tab: BrowserTab, layer: Str = "#room") -> Picture {
  wait(250ms)
  Picture(tab, layer: layer)
}

pub fn color_in_room(tab: BrowserTab, x: F64, y: F64, layer: Str = "#room") -> TestColor {
  next_picture(tab, layer: layer).color_at(Vector { x, y })
}

// Whether a tag is painted here. A rug's is 26 in from its bottom right corner, and any other's 9.
pub fn has_tag(tab: BrowserTab, x: F64, y: F64, layer: Str = "#backdrop") -> Bool {
  color_in_room(tab, x + 3.0, y + 3.0, layer: layer) == TestColor { r: 255, g: 209, b: 102, a: 255 }
}

// The same for a pin, which takes a tag's place.
pub fn has_pin(tab: BrowserTab, x: F64, y: F64, layer: Str = "#backdrop") -> Bool {
  color_in_room(tab, x, y, layer: layer) == TestColor { r: 155, g: 227, b: 181, a: 255 }
}

pub fn has_balloon_at(tab: BrowserTab, x: F64, y: F64) -> Bool {
  has_tag(tab, x + 19.0, y + 19.0, layer: "#room")
}

pub fn has_pinned_balloon_at(tab: BrowserTab, x: F64, y: F64) -> Bool {
  has_pin(tab, x + 19.0, y + 19.0, layer: "#room") and not has_balloon_at(tab, x, y)
}

// Whether the first playroom's wool, nylon, balloon and bucket wear tags.
pub fn tags(tab: BrowserTab) -> List<Bool> {
  [
    has_tag(tab, 374.0, 504.0),
    has_tag(tab, 684.0, 244.0),
    has_tag(tab, 489.0, 359.0, layer: "#room"),
    has_tag(tab, 795.0, 495.0),
  ]
}

// Nothing else that's opaque is this far to both sides of the trail.
pub fn has_slipper_at(tab: BrowserTab, x: F64, y: F64) -> Bool {
  [(-9.0, 0.0), (9.0, 0.0), (0.0, -9.0), (0.0, 9.0)].all(((across, down)) => {
    color_in_room(tab, x + across, y + down).a == 255
  })
}
