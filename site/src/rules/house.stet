// The rooms of the house and then the cottage's, in the order that they're played.
import ./cottage
import ./puzzle { Puzzle }
import ./room { Room }
import ./shove { Shove }
import ./thing { Thing }
import ./vector { Vector }

// `hint` is a shove that delivers the slipper, with some leeway on every side. In the cottage it
// needs the pieces where `answer` has them.
pub table Level | title: Str        | hint: Shove {
  landing       | "The Landing"     | Shove { bearing: 76, strength: 50 }
  nursery       | "The Nursery"     | Shove { bearing: 98, strength: 54 }
  den           | "The Den"         | Shove { bearing: 69, strength: 45 }
  sewing        | "The Sewing Room" | Shove { bearing: 81, strength: 62 }
  hall          | "The Hall"        | Shove { bearing: 40, strength: 80 }
  laundry       | "The Laundry"     | Shove { bearing: 112, strength: 48 }
  library       | "The Library"     | Shove { bearing: 108, strength: 48 }
  party         | "The Party Room"  | Shove { bearing: 75, strength: 53 }
  workshop      | "The Workshop"    | Shove { bearing: 89, strength: 44 }
  guest         | "The Guest Room"  | Shove { bearing: 76, strength: 50 }
  attic         | "The Attic"       | Shove { bearing: 149, strength: 57 }
  bedroom       | "The Big Bedroom" | Shove { bearing: 33, strength: 75 }
  porch         | "The Porch"       | Shove { bearing: 71, strength: 42 }
  scullery      | "The Scullery"    | Shove { bearing: 106, strength: 48 }
  snug          | "The Snug"        | Shove { bearing: 248, strength: 53 }
  pantry        | "The Pantry"      | Shove { bearing: 86, strength: 41 }
  dairy         | "The Dairy"       | Shove { bearing: 39, strength: 92 }
  loft          | "The Apple Loft"  | Shove { bearing: 58, strength: 28 }
}

pub type Building = house | cottage

pub fn Level.building(self) -> Building {
  if Int(self) < 12 { :house } else { :cottage }
}

pub fn Building.levels(self) -> List<Level> { Level.all.filter(level => level.building() == self) }

pub table lesson_of(level: Level) -> Str {
  :landing  => "Wool rubs plus onto the slipper, one unit at a time. Watch the trail count up."
  :nursery  => "Opposites attract. Gather plus from the wool, and let the minus balloon swing you round."
  :den      => "Like repels like. A plus balloon will push a plus slipper back over the sofa."
  :sewing   => "Nylon gives minus, so now it's the plus balloon that pulls."
  :hall     => "The more charge, the further a spark can jump. Bounce off the wall, close to the doorknob."
  :laundry  => "Cats conduct too. Lose your charge to the bucket before you pass the whiskers."
  :library  => "There's no metal here. Let the nylon undo the wool before you reach the cat."
  :party    => "Cross from wool to nylon, and balloons that pulled will start to push."
  :workshop => "Swing round the balloon, then spark on the robot to let go in a straight line."
  :guest    => "The bed is behind the sofa. With enough charge, two balloons make a cushion."
  :attic    => "A spark takes the nearest conductor. Make sure that's the doorknob."
  :bedroom  => "Charge, zap, charge the other way, and curl in. Then it's lights out."
  :porch    => "No shove gets past this sofa. Lay the balloon where it will swing you round."
  :scullery => "You can't miss the nylon. Stand the bucket where it takes the charge before the cat does."
  :snug     => "A bare floor gives no charge. Lay the wool, and then a balloon to push off."
  :pantry   => "Cover the wool with nylon, and the balloon will pull. Then spark, to let go."
  :dairy    => "The doorknob takes all that you have. Save a rug for afterwards."
  :loft     => "Make an S. One balloon pushes you past the sofa, and the other pulls you home."
}

pub fn Level.room(self) -> Room {
  match self {
    :landing => landing()
    :nursery => nursery()
    :den => den()
    :sewing => sewing()
    :hall => hall()
    :laundry => laundry()
    :library => library()
    :party => party()
    :workshop => workshop()
    :guest => guest()
    :attic => attic()
    :bedroom => bedroom()
    :porch => cottage.porch()
    :scullery => cottage.scullery()
    :snug => cottage.snug()
    :pantry => cottage.pantry()
    :dairy => cottage.dairy()
    :loft => cottage.loft()
  }
}

// The pieces of a room's basket, where its hint lays them.
pub fn Level.answer(self) -> List<Thing> {
  match self {
    :porch => [Thing(:minus, 590.0, 400.0)]
    :scullery => [Thing(:bucket, 430.0, 360.0)]
    :snug => [Thing(:wool, 560.0, 260.0), Thing(:plus, 370.0, 400.0)]
    :pantry => [Thing(:nylon, 250.0, 490.0), Thing(:bucket, 700.0, 380.0)]
    :dairy => [Thing(:wool, 230.0, 340.0), Thing(:nylon, 550.0, 140.0), Thing(:plus, 530.0, 390.0)]
    :loft => [Thing(:wool, 200.0, 390.0), Thing(:plus, 270.0, 260.0), Thing(:minus, 650.0, 360.0)]
    else => []
  }
}

pub fn Level.puzzle(self) -> Puzzle { Puzzle(@room(), @answer(), @hint) }

fn at(x: F64, y: F64) -> Vector { Vector { x, y } }

fn landing() -> Room {
  Room {
    start: at(170.0, 400.0),
    bed: Thing(:bed, 896.0, 220.0),
    sock: at(560.0, 70.0),
    things: [
      Thing(:wool, 450.0, 320.0).sized(280.0, 220.0),
      Thing(:cat, 740.0, 490.0),
      Thing(:shelf, 170.0, 32.0),
      Thing(:plant, 906.0, 546.0),
      Thing(:chest, 70.0, 552.0),
    ],
  }
}

fn nursery() -> Room {
  Room {
    start: at(130.0, 150.0),
    bed: Thing(:bed, 896.0, 410.0),
    sock: at(520.0, 100.0),
    things: [
      Thing(:wool, 330.0, 110.0).sized(240.0, 170.0),
      Thing(:minus, 610.0, 320.0),
      Thing(:chest, 460.0, 300.0),
      Thing(:cat, 420.0, 450.0),
      Thing(:plant, 906.0, 54.0),
      Thing(:shelf, 130.0, 568.0),
    ],
  }
}

fn den() -> Room {
  Room {
    start: at(130.0, 470.0),
    bed: Thing(:bed, 896.0, 440.0),
    sock: at(450.0, 250.0),
    things: [
      Thing(:wool, 290.0, 350.0).sized(200.0, 240.0),
      Thing(:plus, 490.0, 190.0),
      Thing(:sofa, 520.0, 494.0),
      Thing(:cat, 850.0, 90.0),
      Thing(:plant, 54.0, 54.0),
    ],
  }
}

fn sewing() -> Room {
  Room {
    start: at(130.0, 480.0),
    bed: Thing(:bed, 896.0, 200.0),
    sock: at(350.0, 560.0),
    things: [
      Thing(:nylon, 270.0, 470.0).sized(220.0, 160.0),
      Thing(:plus, 440.0, 350.0),
      Thing(:minus, 550.0, 40.0),
      Thing(:sofa, 760.0, 420.0),
      Thing(:shelf, 300.0, 330.0),
      Thing(:cat, 250.0, 170.0),
      Thing(:plant, 54.0, 54.0),
    ],
  }
}

fn hall() -> Room {
  Room {
    start: at(130.0, 400.0),
    bed: Thing(:bed, 896.0, 330.0),
    sock: at(460.0, 150.0),
    needs_doorknob: true,
    things: [
      Thing(:wool, 280.0, 270.0).sized(220.0, 220.0),
      Thing(:doorknob, 540.0, 18.0),
      Thing(:cat, 560.0, 440.0),
      Thing(:plant, 906.0, 54.0),
      Thing(:shelf, 780.0, 568.0),
    ],
  }
}

fn laundry() -> Room {
  Room {
    start: at(120.0, 160.0),
    bed: Thing(:bed, 896.0, 400.0),
    sock: at(340.0, 370.0),
    things: [
      Thing(:nylon, 290.0, 250.0).sized(220.0, 440.0),
      Thing(:bucket, 500.0, 410.0),
      Thing(:cat, 640.0, 260.0),
      Thing(:sofa, 640.0, 106.0),
      Thing(:chest, 470.0, 550.0),
      Thing(:radiator, 230.0, 580.0),
      Thing(:plant, 906.0, 54.0),
    ],
  }
}

fn library() -> Room {
  Room {
    start: at(120.0, 160.0),
    bed: Thing(:bed, 896.0, 230.0),
    sock: at(420.0, 340.0),
    things: [
      Thing(:wool, 260.0, 280.0).sized(160.0, 220.0),
      Thing(:plus, 430.0, 400.0),
      Thing(:nylon, 570.0, 310.0).sized(200.0, 160.0),
      Thing(:cat, 700.0, 350.0),
      Thing(:shelf, 450.0, 106.0).turned(),
      Thing(:plant, 906.0, 546.0),
      Thing(:sofa, 106.0, 552.0).turned(),
    ],
  }
}

fn party() -> Room {
  Room {
    start: at(110.0, 480.0),
    bed: Thing(:bed, 896.0, 100.0),
    sock: at(380.0, 530.0),
    things: [
      Thing(:wool, 260.0, 500.0).sized(180.0, 180.0),
      Thing(:nylon, 520.0, 300.0).sized(240.0, 300.0),
      Thing(:minus, 310.0, 350.0),
      Thing(:minus, 530.0, 120.0),
      Thing(:sofa, 730.0, 330.0),
      Thing(:cat, 250.0, 200.0),
    ],
  }
}

fn workshop() -> Room {
  Room {
    start: at(120.0, 490.0),
    bed: Thing(:bed, 896.0, 160.0),
    sock: at(380.0, 385.0),
    things: [
      Thing(:wool, 330.0, 490.0).sized(280.0, 160.0),
      Thing(:minus, 590.0, 370.0),
      Thing(:robot, 790.0, 360.0),
      Thing(:cat, 670.0, 230.0),
      Thing(:shelf, 420.0, 330.0),
      Thing(:chest, 70.0, 48.0),
      Thing(:sofa, 400.0, 106.0),
    ],
  }
}

fn guest() -> Room {
  Room {
    start: at(130.0, 480.0),
    bed: Thing(:bed, 64.0, 160.0),
    sock: at(420.0, 60.0),
    things: [
      Thing(:nylon, 340.0, 420.0).sized(300.0, 170.0),
      Thing(:minus, 600.0, 500.0),
      Thing(:minus, 670.0, 240.0),
      Thing(:sofa, 106.0, 340.0).turned(),
      Thing(:cat, 850.0, 110.0),
      Thing(:plant, 906.0, 546.0),
    ],
  }
}

fn attic() -> Room {
  Room {
    start: at(100.0, 200.0),
    bed: Thing(:bed, 896.0, 470.0),
    sock: at(300.0, 535.0),
    needs_doorknob: true,
    things: [
      Thing(:wool, 200.0, 340.0).sized(180.0, 200.0),
      Thing(:plus, 230.0, 560.0),
      Thing(:doorknob, 510.0, 582.0),
      Thing(:minus, 350.0, 370.0),
      Thing(:cat, 600.0, 560.0),
      Thing(:chest, 500.0, 290.0).turned(),
      Thing(:radiator, 520.0, 20.0),
      Thing(:plant, 906.0, 54.0),
    ],
  }
}

fn bedroom() -> Room {
  Room {
    start: at(110.0, 400.0),
    bed: Thing(:bed, 896.0, 420.0),
    sock: at(45.0, 290.0),
    needs_doorknob: true,
    things: [
      Thing(:wool, 160.0, 280.0).sized(200.0, 220.0),
      Thing(:minus, 430.0, 170.0),
      Thing(:doorknob, 480.0, 18.0),
      Thing(:nylon, 650.0, 120.0).sized(220.0, 200.0),
      Thing(:plus, 640.0, 360.0),
      Thing(:cat, 480.0, 330.0),
      Thing(:sofa, 480.0, 494.0),
    ],
  }
}
