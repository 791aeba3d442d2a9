// The rooms of the cottage, without their baskets' pieces. None can be won as it stands.
import ./room { Room }
import ./thing { Thing }
import ./vector { Vector }

fn at(x: F64, y: F64) -> Vector { Vector { x, y } }

pub fn porch() -> Room {
  Room {
    start: at(130.0, 430.0),
    bed: Thing(:bed, 896.0, 470.0),
    sock: at(620.0, 245.0),
    things: [
      Thing(:wool, 190.0, 400.0).sized(300.0, 260.0),
      Thing(:sofa, 500.0, 494.0),
      Thing(:cat, 450.0, 90.0),
      Thing(:sofa, 730.0, 48.0).turned(),
      Thing(:plant, 54.0, 54.0),
    ],
  }
}

pub fn scullery() -> Room {
  Room {
    start: at(110.0, 170.0),
    bed: Thing(:bed, 896.0, 390.0),
    sock: at(310.0, 330.0),
    things: [
      Thing(:nylon, 310.0, 300.0).sized(240.0, 560.0),
      Thing(:sofa, 620.0, 106.0),
      Thing(:plant, 620.0, 240.0),
      Thing(:cat, 590.0, 415.0),
      Thing(:chest, 590.0, 552.0),
      Thing(:plant, 906.0, 54.0),
      Thing(:shelf, 800.0, 568.0),
    ],
  }
}

pub fn snug() -> Room {
  Room {
    start: at(830.0, 120.0),
    bed: Thing(:bed, 64.0, 130.0),
    sock: at(290.0, 350.0),
    things: [
      Thing(:sofa, 450.0, 106.0),
      Thing(:cat, 470.0, 540.0),
      Thing(:sofa, 240.0, 552.0).turned(),
      Thing(:sofa, 700.0, 552.0).turned(),
      Thing(:plant, 906.0, 546.0),
    ],
  }
}

pub fn pantry() -> Room {
  Room {
    start: at(100.0, 500.0),
    bed: Thing(:bed, 896.0, 110.0),
    sock: at(540.0, 525.0),
    things: [
      Thing(:wool, 270.0, 500.0).sized(200.0, 150.0),
      Thing(:shelf, 106.0, 370.0),
      Thing(:shelf, 310.0, 370.0),
      Thing(:plus, 520.0, 380.0),
      Thing(:cat, 660.0, 130.0),
      Thing(:sofa, 910.0, 420.0),
      Thing(:chest, 70.0, 48.0),
    ],
  }
}

pub fn dairy() -> Room {
  Room {
    start: at(110.0, 500.0),
    bed: Thing(:bed, 896.0, 490.0),
    sock: at(764.0, 270.0),
    needs_doorknob: true,
    things: [
      Thing(:doorknob, 400.0, 18.0),
      Thing(:sofa, 620.0, 494.0),
      Thing(:chest, 620.0, 335.0).turned(),
      Thing(:cat, 380.0, 480.0),
      Thing(:sofa, 850.0, 48.0).turned(),
      Thing(:plant, 54.0, 54.0),
    ],
  }
}

pub fn loft() -> Room {
  Room {
    start: at(100.0, 470.0),
    bed: Thing(:bed, 896.0, 270.0),
    sock: at(400.0, 300.0),
    things: [
      Thing(:sofa, 310.0, 494.0),
      Thing(:sofa, 600.0, 106.0),
      Thing(:chest, 600.0, 265.0).turned(),
      Thing(:cat, 380.0, 60.0),
      Thing(:sofa, 700.0, 552.0).turned(),
      Thing(:plant, 54.0, 54.0),
    ],
  }
}
