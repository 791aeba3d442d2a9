import ../testing/rooms { builders_shove, gift }
import ../testing/slides { judge }

const sample = "90.45_110.470_896.190_cat.250.170_sofa.500.100.t"

test "a link is read as it's described" {
  design = read(sample) else panic("unread")
  place = design.layout.place
  expect design.aim == Shove { bearing: 90, strength: 45 }
  expect place.start == Vector { x: 110.0, y: 470.0 } and place.bed == Thing(:bed, 896.0, 190.0)
  expect place.things == [Thing(:cat, 250.0, 170.0), Thing(:sofa, 500.0, 100.0).sized(200.0, 84.0)]
}

// The first playroom, with things added, moved and turned. A step that names the bed marks or
// unmarks one.
fn built(steps: [(Kind, i16, i16, Bool)]) -> Layout {
  var layout = Layout.first()
  for (kind, x, y, is_turned) in steps {
    if kind == :bed {
      layout = layout.toggling_mark(Int(x).floor_mod(layout.things.size)) else layout
      continue
    }

    layout = layout.adding(kind) else break
    newest = layout.things.size - 1
    layout = layout.moving(:thing(newest), Vector { x: F64(x) / 7.0, y: F64(y) / 7.0 }) else layout
    if is_turned { layout = layout.turning(newest) else layout }
  }

  layout
}

test "whatever is built reads back the same" (aim: Shove, steps: List<(Kind, i16, i16, Bool)>) {
  design = Design { layout: built(steps), aim }
  expect read(write(design)) == design and read(describe(design)) == design
}

test "a link is refused wherever it's cut" (aim: Shove, steps: List<(Kind, i16, i16, Bool)>) {
  text = write(Design { layout: built(steps), aim })
  for kept in 0..text.size {
    expect read(text[..kept]) is none and read_puzzle(text[..kept]) is none
  }
}

test "a link that's damaged, or whose room can't be played, is refused" {
  text = each(
    "",
    "90.45_110.470",
    sample.replace("90.45", "360.45"),
    sample.replace("90.45", "90.0"),
    sample.replace("cat", "dog"),
    sample.replace("cat", "robot"),
    sample.replace("sofa", "bed"),
    sample.replace("250.170", "110.470"),
    sample.replace(".t", ".x"),
    sample + "_plus.500.300".repeat(23),
  )

  expect read(text) is none and read_puzzle(text) is none
}

test "a place that's far outside the room is brought in" {
  design = read(sample.replace("250.170", "9000000000000000.-5"))
  expect design?.layout.place.things[0].at == Vector { x: 924.0, y: 36.0 }
}

test "marks are written in the order that they were made" {
  layout = Layout.first().toggling_mark(0)?.toggling_mark(1)?.toggling_mark(4) else panic("refused")
  expect describe(Design { layout, aim: builders_shove }) == gift
  expect read(gift.replace("0.1.4", "4.0"))?.layout.marked == [4, 0]
}

test "a link with four marks, a marked cat, or a mark that makes no sense is refused" {
  text = gift.replace("0.1.4", each("0.1.4.2", "3", "0.0", "5", "-1", "", "0.", "0_cat.9.9"))
  expect read(text) is none and read_puzzle(text) is none
}

test "a friend's room has just the unmarked things, and its hint has the builder's spots" {
  puzzle = read_puzzle(gift.replace("wool.290.450", "wool.290.450.t")) else panic("unread")
  expect puzzle.basket.room().things == [Thing(:nylon, 600.0, 190.0), Thing(:cat, 250.0, 170.0)]
  expect puzzle.basket.pieces.map(piece => piece.kind.name) == ["wool", "minus", "bucket"]
  expect puzzle.hint?.basket.out() == [
    Thing(:wool, 290.0, 450.0).turned(),
    Thing(:minus, 470.0, 340.0),
    Thing(:bucket, 780.0, 480.0),
  ]
}

test "a link whose marked thing is on any kind of forbidden spot opens with no hint" {
  spot = each("786.60", "250.170", "110.470", "5.300", "9223372036854775807.300")
  puzzle = read_puzzle(gift.replace("780.480", spot)) else panic("unread")
  expect puzzle.hint is none and puzzle.basket.pieces.size == 3
}

test "a link's marked things count toward the 24" {
  (extra, opens) = each((19, true), (20, false))
  text = gift.replace("_basket", "_plant.40.40".repeat(extra) + "_basket")
  expect (read_puzzle(text) is not none) == opens
}

test "whatever can be shared gives the friend a hint that makes the builder's very room" (
  steps: List<(Kind, i16, i16, Bool)>,
  marks: List<u8>,
) {
  var layout = built(steps)
  for mark in marks {
    layout = layout.toggling_mark(mark % layout.things.size) else layout
  }

  puzzle = read_puzzle(write(Design { layout, aim: builders_shove })) else panic("unread")
  works = judge(layout.place, builders_shove) == :delivered
  expect puzzle.basket.pieces.size == layout.marked.size
  expect puzzle.hint?.basket.room()
    == if works and layout.refusal() is none { some(layout.place) } else { none }
}
