// Reads a number back from the room's pixels, with no help from the code that painted it.
import test_tabs { BrowserTab, TestColor }
import ../rules/vector { Vector }
import ./canvas { next_picture }

// A point of a grid that has 12.5 steps to the font's size.
data Dot { column: Int, row: Int, color: TestColor }

fn height_of(dots: [Dot]) -> Int { Set.of(dots.map(dot => dot.row)).size }

// The dark writing on a disc whose middle is here. It's "?" if that's too small or pale to read.
pub fn read_bead(tab: BrowserTab, at: Vector) -> Text {
  dots = dots_at(tab, at, 1.0, color => color.a == 255 and max(color.r, color.b) < 150)
  if height_of(dots.filter(dot => dot.color.r < 80)) < 8 { "?" } else { read_dots(dots) }
}

// The bright writing over a slipper that's here.
pub fn read_badge(tab: BrowserTab, slipper: Vector) -> Text {
  at = slipper - Vector { y: 36.0 }
  read_dots(dots_at(tab, at, 24.0 / 12.5, color => color.a == 255 and max(color.r, color.b) > 150))
}

fn dots_at(tab: BrowserTab, at: Vector, step: F64, is_writing: fn(TestColor) -> Bool) -> List<Dot> {
  picture = next_picture(tab)
  var dots = List<Dot>()
  for column in -10..=10 {
    for row in -6..=5 {
      // This leaves out a disc's rim.
      if column * column + row * row > 112 { continue }
      color = picture.color_at(at + Vector { x: F64(column), y: F64(row) } * step)
      if is_writing(color) { dots.push(Dot { column, row, color }) }
    }
  }

  dots
}

// The digit is what lies to the right of the last blank column, and the sign is the rest.
fn read_dots(dots: [Dot]) -> Text {
  right = dots.map(dot => dot.column).max() else return ""
  var left = right
  while dots.any(dot => dot.column == left - 1) { left -= 1 }
  sign = match height_of(dots.filter(dot => dot.column < left)) {
    0 => ""
    1..=3 => "−"
    4 => "?"
    else => "+"
  }

  sign + read_digit(dots.filter(dot => dot.column >= left), left, right)
}

// This goes by a digit's hollows, which any plain font has, and not by one font's outlines.
fn read_digit(shape: [Dot], left: Int, right: Int) -> Str {
  middle = (left + right).floor_div(2)
  bottom = shape.map(dot => dot.row).max() else panic("no digit")

  // Only a 4 has a bar that's low down, with just a stem on the right below it.
  has_low_bar = shape.any(dot => dot.column == left and dot.row >= bottom - 3)
  if has_low_bar and shape.all(dot => dot.row < bottom or dot.column >= middle) { return "4" }

  height = height_of(shape)
  has_stem = any column in left..=right { shape.count(dot => dot.column == column) == height }
  has_foot = shape.any(dot => dot.column >= right - 1 and dot.row >= bottom - 1)
  match hollows_down(shape, middle) {
    [] | [:open_left] if has_stem => "1"
    [:closed] => "0"
    [:open_left] | [:open_left, :open_right] => if has_foot { "2" } else { "7" }
    [:open_left, :open_left] => "3"
    [:open_right, :open_left] => "5"
    [:open_right, :closed] => "6"
    [:closed, :closed] => "8"
    [:closed, :open_left] => "9"
    else => "?"
  }
}

type Hollow = closed | open_left | open_right

// The gaps between the strokes that cross a column, from the top.
fn hollows_down(shape: [Dot], column: Int) -> List<Hollow> {
  strokes = shape.filter(dot => dot.column == column).map(dot => dot.row).sorted()
  var hollows = List<Hollow>()
  for i in 1..strokes.size {
    (from, to) = (strokes[i - 1] + 1, strokes[i])
    if from == to { continue }
    has_left = every row in from..to { shape.any(dot => dot.row == row and dot.column < column) }
    has_right = every row in from..to { shape.any(dot => dot.row == row and dot.column > column) }
    hollows.push(if not has_left { :open_left } else if has_right { :closed } else { :open_right })
  }

  hollows
}
