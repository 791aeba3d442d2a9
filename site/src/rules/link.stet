// A layout and a shove as text that's safe in an address, such as
// "90.45_110.470_896.190_wool.290.450_sofa.500.100.t". The shove comes first, then the slipper, the
// bed and each thing. A "t" marks a thing that has been turned. If any are marked for the basket,
// their positions among the things come last, as in "_basket.0.1.4".
import ./layout { Layout, can_mark, most_things, unmarked }
import ./motion
import ./puzzle { Puzzle }
import ./shove { Bearing, Shove, Strength }
import ./thing { Kind, Thing }
import ./vector { Vector }

pub data Design { layout: Layout, aim: Shove }

// A link starts with the size of the rest, since most of a room reads as another room.
pub fn write(design: Design) -> Text {
  text = describe(design)
  "{text.size}_{text}"
}

// The text without its size, which is how the browser keeps the playroom.
pub fn describe(design: Design) -> Text {
  (aim, place) = (design.aim, design.layout.place)
  var text = "{aim.bearing}.{aim.strength}_{write_point(place.start)}_{write_point(place.bed.at)}"
  for thing in design.layout.things {
    text.add("_{thing.kind.name}.{write_point(thing.at)}")
    if thing.size.x != thing.kind.width { text.add(".t") }
  }

  marked = design.layout.marked
  if not marked.is_empty() {
    text.add("_basket.{marked.map(index => "{index}").join(".")}")
  }

  text
}

fn write_point(point: Vector) -> Text { "{point.x.to_fixed(0)}.{point.y.to_fixed(0)}" }

// What a text says, which may not make a room.
data Description { aim: Shove, start: Vector, bed: Thing, things: List<Thing>, marked: List<Size> }

// The text may come from anywhere, and is none unless it describes a playable room.
pub fn read(text: Str) -> Design? {
  Description { aim, start, bed, things, marked } = try read_description(try without_size(text))
  Design { aim, layout: try Layout.of(start, bed, things, marked: marked) }
}

// The room as a friend plays it. Its marked things start in the basket, so only the hint depends on
// where they lie.
pub fn read_puzzle(text: Str) -> Puzzle? {
  claim if result is some(puzzle) {
    own = puzzle.basket.own
    own.things.size + puzzle.basket.pieces.size <= 24
      and (any thing in own.things { thing.kind == :cat })
      and motion.is_open_floor(own, own.start)
  }

  Description { aim, start, bed, things, marked } = try read_description(try without_size(text))
  if not can_mark(things, marked) { return none }
  own = try Layout.of(start, bed, unmarked(things.size, marked).map(index => things[index]))
  if own.place.things.size + marked.size > most_things { return none }
  Puzzle(own.place, marked.map(index => things[index]), aim)
}

// A text needn't start with a size, but if it does, that has to be right.
fn without_size(text: Str) -> Str? {
  (head, some(rest)) = text.cut('_') else return none
  size = head.to_int() else return text
  if size == rest.size { rest } else { none }
}

fn read_description(text: Str) -> Description? {
  (furnishing, marks_text) = text.cut_text("_basket.")
  marked = if marks_text is some(positions) { try read_positions(positions) } else { [] }
  parts = furnishing.split('_').list()
  [aim_text, start_text, bed_text, ..] = parts else return none
  (bearing, strength) = try read_pair(aim_text)
  aim = Shove { bearing: try Bearing.of(bearing), strength: try Strength.of(strength) }
  bed = try read_point(bed_text)
  var things = List<Thing>()
  for part in parts[3..] { things.push(try read_thing(part)) }
  Description {
    aim,
    start: try read_point(start_text),
    bed: Thing(:bed, bed.x, bed.y),
    things,
    marked,
  }
}

fn read_positions(text: Str) -> List<Size>? {
  var positions = List<Size>()
  for part in text.split('.') { positions.push(try Size.of(try part.to_int())) }
  positions
}

fn read_thing(text: Str) -> Thing? {
  (name, some(rest)) = text.cut('.') else return none
  kind = try Kind.from_name(name)
  if kind == :bed { return none }
  at = try read_point(rest.strip_suffix(".t") else rest)
  thing = Thing(kind, at.x, at.y)
  if rest.ends_with(".t") { thing.turned() } else { thing }
}

fn read_point(text: Str) -> Vector? {
  (x, y) = try read_pair(text)
  Vector { x: F64(x), y: F64(y) }
}

fn read_pair(text: Str) -> (Int, Int)? {
  (first, some(second)) = text.cut('.') else return none
  (try first.to_int(), try second.to_int())
}
