// The rooms of the cottage, none of which can be won without its basket. level.stet puts them in
// order.
import ./blueprint { Blueprint }
import ./room { Room }
import ./shove { Shove }
import ./thing { Thing }
import ./vector { Vector }

fn at(x: F64, y: F64) -> Vector { Vector { x, y } }

pub const porch = Blueprint {
  title: "The Porch",
  lesson: "No shove gets past this sofa. Lay the balloon where it will swing you round.",
  room: Room {
    start: at(130.0, 430.0),
    bed: Thing(:bed, 896.0, 470.0),
    sock: at(620.0, 245.0),
    things: [
      Thing(:wool, 190.0, 400.0).sized(300.0, 260.0),
      Thing(:sofa, 500.0, 494.0),
      Thing(:cat, 450.0, 90.0),
      Thing(:sofa, 730.0, 48.0).turned(),
      Thing(:plant, 54.0, 54.0),
    ],
  },
  answer: [Thing(:minus, 590.0, 400.0)],
  shove: Shove { bearing: 71, strength: 42 },
}

pub const scullery = Blueprint {
  title: "The Scullery",
  lesson: "You can't miss the nylon. Stand the bucket where it takes the charge before the cat does.",
  room: Room {
    start: at(110.0, 170.0),
    bed: Thing(:bed, 896.0, 390.0),
    sock: at(310.0, 330.0),
    things: [
      Thing(:nylon, 310.0, 300.0).sized(240.0, 560.0),
      Thing(:sofa, 620.0, 106.0),
      Thing(:plant, 620.0, 240.0),
      Thing(:cat, 590.0, 415.0),
      Thing(:chest, 590.0, 552.0),
      Thing(:plant, 906.0, 54.0),
      Thing(:shelf, 800.0, 568.0),
    ],
  },
  answer: [Thing(:bucket, 430.0, 360.0)],
  shove: Shove { bearing: 106, strength: 48 },
}

pub const snug = Blueprint {
  title: "The Snug",
  lesson: "A bare floor gives no charge. Lay the wool, and then a balloon to push off.",
  room: Room {
    start: at(830.0, 120.0),
    bed: Thing(:bed, 64.0, 130.0),
    sock: at(290.0, 350.0),
    things: [
      Thing(:sofa, 450.0, 106.0),
      Thing(:cat, 470.0, 540.0),
      Thing(:sofa, 240.0, 552.0).turned(),
      Thing(:sofa, 700.0, 552.0).turned(),
      Thing(:plant, 906.0, 546.0),
    ],
  },
  answer: [Thing(:wool, 560.0, 260.0), Thing(:plus, 370.0, 400.0)],
  shove: Shove { bearing: 248, strength: 53 },
}

pub const pantry = Blueprint {
  title: "The Pantry",
  lesson: "Cover the wool with nylon, and the balloon will pull. Then spark, to let go.",
  room: Room {
    start: at(100.0, 500.0),
    bed: Thing(:bed, 896.0, 110.0),
    sock: at(540.0, 525.0),
    things: [
      Thing(:wool, 270.0, 500.0).sized(200.0, 150.0),
      Thing(:shelf, 106.0, 370.0),
      Thing(:shelf, 310.0, 370.0),
      Thing(:plus, 520.0, 380.0),
      Thing(:cat, 660.0, 130.0),
      Thing(:sofa, 910.0, 420.0),
      Thing(:chest, 70.0, 48.0),
    ],
  },
  answer: [Thing(:nylon, 250.0, 490.0), Thing(:bucket, 700.0, 380.0)],
  shove: Shove { bearing: 86, strength: 41 },
}

pub const dairy = Blueprint {
  title: "The Dairy",
  lesson: "The doorknob takes all that you have. Save a rug for afterwards.",
  room: Room {
    start: at(110.0, 500.0),
    bed: Thing(:bed, 896.0, 490.0),
    sock: at(764.0, 270.0),
    needs_doorknob: true,
    things: [
      Thing(:doorknob, 400.0, 18.0),
      Thing(:sofa, 620.0, 494.0),
      Thing(:chest, 620.0, 335.0).turned(),
      Thing(:cat, 380.0, 480.0),
      Thing(:sofa, 850.0, 48.0).turned(),
      Thing(:plant, 54.0, 54.0),
    ],
  },
  answer: [Thing(:wool, 230.0, 340.0), Thing(:nylon, 550.0, 140.0), Thing(:plus, 530.0, 390.0)],
  shove: Shove { bearing: 39, strength: 92 },
}

pub const loft = Blueprint {
  title: "The Apple Loft",
  lesson: "Make an S. One balloon pushes you past the sofa, and the other pulls you home.",
  room: Room {
    start: at(100.0, 470.0),
    bed: Thing(:bed, 896.0, 270.0),
    sock: at(400.0, 300.0),
    things: [
      Thing(:sofa, 310.0, 494.0),
      Thing(:sofa, 600.0, 106.0),
      Thing(:chest, 600.0, 265.0).turned(),
      Thing(:cat, 380.0, 60.0),
      Thing(:sofa, 700.0, 552.0).turned(),
      Thing(:plant, 54.0, 54.0),
    ],
  },
  answer: [Thing(:wool, 200.0, 390.0), Thing(:plus, 270.0, 260.0), Thing(:minus, 650.0, 360.0)],
  shove: Shove { bearing: 58, strength: 28 },
}
