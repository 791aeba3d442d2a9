// The rooms of the house. level.stet puts them in order.
import ./blueprint { Blueprint }
import ./room { Room }
import ./shove { Shove }
import ./thing { Thing }
import ./vector { Vector }

fn at(x: F64, y: F64) -> Vector { Vector { x, y } }

pub const landing = Blueprint {
  title: "The Landing",
  lesson: "Wool rubs plus onto the slipper, one unit at a time. Watch the trail count up.",
  room: Room {
    start: at(170.0, 400.0),
    bed: Thing(:bed, 896.0, 220.0),
    sock: at(560.0, 70.0),
    things: [
      Thing(:wool, 450.0, 320.0).sized(280.0, 220.0),
      Thing(:cat, 740.0, 490.0),
      Thing(:shelf, 170.0, 32.0),
      Thing(:plant, 906.0, 546.0),
      Thing(:chest, 70.0, 552.0),
    ],
  },
  shove: Shove { bearing: 76, strength: 50 },
}

pub const nursery = Blueprint {
  title: "The Nursery",
  lesson: "Opposites attract. Gather plus from the wool, and let the minus balloon swing you round.",
  room: Room {
    start: at(130.0, 150.0),
    bed: Thing(:bed, 896.0, 410.0),
    sock: at(520.0, 100.0),
    things: [
      Thing(:wool, 330.0, 110.0).sized(240.0, 170.0),
      Thing(:minus, 610.0, 320.0),
      Thing(:chest, 460.0, 300.0),
      Thing(:cat, 420.0, 450.0),
      Thing(:plant, 906.0, 54.0),
      Thing(:shelf, 130.0, 568.0),
    ],
  },
  shove: Shove { bearing: 98, strength: 54 },
}

pub const den = Blueprint {
  title: "The Den",
  lesson: "Like repels like. A plus balloon will push a plus slipper back over the sofa.",
  room: Room {
    start: at(130.0, 470.0),
    bed: Thing(:bed, 896.0, 440.0),
    sock: at(450.0, 250.0),
    things: [
      Thing(:wool, 290.0, 350.0).sized(200.0, 240.0),
      Thing(:plus, 490.0, 190.0),
      Thing(:sofa, 520.0, 494.0),
      Thing(:cat, 850.0, 90.0),
      Thing(:plant, 54.0, 54.0),
    ],
  },
  shove: Shove { bearing: 69, strength: 45 },
}

pub const sewing = Blueprint {
  title: "The Sewing Room",
  lesson: "Nylon gives minus, so now it's the plus balloon that pulls.",
  room: Room {
    start: at(130.0, 480.0),
    bed: Thing(:bed, 896.0, 200.0),
    sock: at(350.0, 560.0),
    things: [
      Thing(:nylon, 270.0, 470.0).sized(220.0, 160.0),
      Thing(:plus, 440.0, 350.0),
      Thing(:minus, 550.0, 40.0),
      Thing(:sofa, 760.0, 420.0),
      Thing(:shelf, 300.0, 330.0),
      Thing(:cat, 250.0, 170.0),
      Thing(:plant, 54.0, 54.0),
    ],
  },
  shove: Shove { bearing: 81, strength: 62 },
}

pub const hall = Blueprint {
  title: "The Hall",
  lesson: "The more charge, the further a spark can jump. Bounce off the wall, close to the doorknob.",
  room: Room {
    start: at(130.0, 400.0),
    bed: Thing(:bed, 896.0, 330.0),
    sock: at(460.0, 150.0),
    needs_doorknob: true,
    things: [
      Thing(:wool, 280.0, 270.0).sized(220.0, 220.0),
      Thing(:doorknob, 540.0, 18.0),
      Thing(:cat, 560.0, 440.0),
      Thing(:plant, 906.0, 54.0),
      Thing(:shelf, 780.0, 568.0),
    ],
  },
  shove: Shove { bearing: 40, strength: 80 },
}

pub const laundry = Blueprint {
  title: "The Laundry",
  lesson: "Cats conduct too. Lose your charge to the bucket before you pass the whiskers.",
  room: Room {
    start: at(120.0, 160.0),
    bed: Thing(:bed, 896.0, 400.0),
    sock: at(340.0, 370.0),
    things: [
      Thing(:nylon, 290.0, 250.0).sized(220.0, 440.0),
      Thing(:bucket, 500.0, 410.0),
      Thing(:cat, 640.0, 260.0),
      Thing(:sofa, 640.0, 106.0),
      Thing(:chest, 470.0, 550.0),
      Thing(:radiator, 230.0, 580.0),
      Thing(:plant, 906.0, 54.0),
    ],
  },
  shove: Shove { bearing: 112, strength: 48 },
}

pub const library = Blueprint {
  title: "The Library",
  lesson: "There's no metal here. Let the nylon undo the wool before you reach the cat.",
  room: Room {
    start: at(120.0, 160.0),
    bed: Thing(:bed, 896.0, 230.0),
    sock: at(420.0, 340.0),
    things: [
      Thing(:wool, 260.0, 280.0).sized(160.0, 220.0),
      Thing(:plus, 430.0, 400.0),
      Thing(:nylon, 570.0, 310.0).sized(200.0, 160.0),
      Thing(:cat, 700.0, 350.0),
      Thing(:shelf, 450.0, 106.0).turned(),
      Thing(:plant, 906.0, 546.0),
      Thing(:sofa, 106.0, 552.0).turned(),
    ],
  },
  shove: Shove { bearing: 108, strength: 48 },
}

pub const party = Blueprint {
  title: "The Party Room",
  lesson: "Cross from wool to nylon, and balloons that pulled will start to push.",
  room: Room {
    start: at(110.0, 480.0),
    bed: Thing(:bed, 896.0, 100.0),
    sock: at(380.0, 530.0),
    things: [
      Thing(:wool, 260.0, 500.0).sized(180.0, 180.0),
      Thing(:nylon, 520.0, 300.0).sized(240.0, 300.0),
      Thing(:minus, 310.0, 350.0),
      Thing(:minus, 530.0, 120.0),
      Thing(:sofa, 730.0, 330.0),
      Thing(:cat, 250.0, 200.0),
    ],
  },
  shove: Shove { bearing: 75, strength: 53 },
}

pub const workshop = Blueprint {
  title: "The Workshop",
  lesson: "Swing round the balloon, then spark on the robot to let go in a straight line.",
  room: Room {
    start: at(120.0, 490.0),
    bed: Thing(:bed, 896.0, 160.0),
    sock: at(380.0, 385.0),
    things: [
      Thing(:wool, 330.0, 490.0).sized(280.0, 160.0),
      Thing(:minus, 590.0, 370.0),
      Thing(:robot, 790.0, 360.0),
      Thing(:cat, 670.0, 230.0),
      Thing(:shelf, 420.0, 330.0),
      Thing(:chest, 70.0, 48.0),
      Thing(:sofa, 400.0, 106.0),
    ],
  },
  shove: Shove { bearing: 89, strength: 44 },
}

pub const guest = Blueprint {
  title: "The Guest Room",
  lesson: "The bed is behind the sofa. With enough charge, two balloons make a cushion.",
  room: Room {
    start: at(130.0, 480.0),
    bed: Thing(:bed, 64.0, 160.0),
    sock: at(420.0, 60.0),
    things: [
      Thing(:nylon, 340.0, 420.0).sized(300.0, 170.0),
      Thing(:minus, 600.0, 500.0),
      Thing(:minus, 670.0, 240.0),
      Thing(:sofa, 106.0, 340.0).turned(),
      Thing(:cat, 850.0, 110.0),
      Thing(:plant, 906.0, 546.0),
    ],
  },
  shove: Shove { bearing: 76, strength: 50 },
}

pub const attic = Blueprint {
  title: "The Attic",
  lesson: "A spark takes the nearest conductor. Make sure that's the doorknob.",
  room: Room {
    start: at(100.0, 200.0),
    bed: Thing(:bed, 896.0, 470.0),
    sock: at(300.0, 535.0),
    needs_doorknob: true,
    things: [
      Thing(:wool, 200.0, 340.0).sized(180.0, 200.0),
      Thing(:plus, 230.0, 560.0),
      Thing(:doorknob, 510.0, 582.0),
      Thing(:minus, 350.0, 370.0),
      Thing(:cat, 600.0, 560.0),
      Thing(:chest, 500.0, 290.0).turned(),
      Thing(:radiator, 520.0, 20.0),
      Thing(:plant, 906.0, 54.0),
    ],
  },
  shove: Shove { bearing: 149, strength: 57 },
}

pub const bedroom = Blueprint {
  title: "The Big Bedroom",
  lesson: "Charge, zap, charge the other way, and curl in. Then it's lights out.",
  room: Room {
    start: at(110.0, 400.0),
    bed: Thing(:bed, 896.0, 420.0),
    sock: at(45.0, 290.0),
    needs_doorknob: true,
    things: [
      Thing(:wool, 160.0, 280.0).sized(200.0, 220.0),
      Thing(:minus, 430.0, 170.0),
      Thing(:doorknob, 480.0, 18.0),
      Thing(:nylon, 650.0, 120.0).sized(220.0, 200.0),
      Thing(:plus, 640.0, 360.0),
      Thing(:cat, 480.0, 330.0),
      Thing(:sofa, 480.0, 494.0),
    ],
  },
  shove: Shove { bearing: 33, strength: 75 },
}
