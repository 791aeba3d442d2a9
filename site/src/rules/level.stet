// The game's rooms, in the order that they're played. To add one, write its blueprint in house.stet
// or cottage.stet, and name it in the two lists here. Saves go by these names, so run
// `stet accept`.
import ./blueprint { Blueprint }
import ./cottage
import ./house
import ./puzzle { Puzzle }
import ./room { Room }

pub type Building = house | cottage

pub table Level | building: Building {
  landing       | :house
  nursery       | :house
  den           | :house
  sewing        | :house
  hall          | :house
  laundry       | :house
  library       | :house
  party         | :house
  workshop      | :house
  guest         | :house
  attic         | :house
  bedroom       | :house
  porch         | :cottage
  scullery      | :cottage
  snug          | :cottage
  pantry        | :cottage
  dairy         | :cottage
  loft          | :cottage
}

// This isn't a column of Level, or every room's furniture would be part of a type that's saved.
pub fn Level.blueprint(self) -> read Blueprint {
  match self {
    :landing => house.landing
    :nursery => house.nursery
    :den => house.den
    :sewing => house.sewing
    :hall => house.hall
    :laundry => house.laundry
    :library => house.library
    :party => house.party
    :workshop => house.workshop
    :guest => house.guest
    :attic => house.attic
    :bedroom => house.bedroom
    :porch => cottage.porch
    :scullery => cottage.scullery
    :snug => cottage.snug
    :pantry => cottage.pantry
    :dairy => cottage.dairy
    :loft => cottage.loft
  }
}

pub fn Building.levels(self) -> List<Level> { Level.all.filter(level => level.building == self) }
pub fn Level.is_last_in_building(self) -> Bool { @building.levels().last() == self }

pub fn Level.room(self) -> Room { @blueprint().room }

pub fn Level.puzzle(self) -> Puzzle {
  plan = @blueprint()
  Puzzle(plan.room, plan.answer, plan.shove)
}
