// Where the pieces lie in each of the cottage's rooms, and which are pinned. The browser keeps it.
import json { Json }
import ./basket { Basket, Spot, is_same_set }
import ./level { Level }

pub data Furnished { level: Level, spots: List<Spot?>, pins: List<Bool> = [] }
pub data Furnishing { rooms: List<Furnished> = [] }
Furnishing is Json

pub fn Furnishing.record(edit self, level: Level, basket: Basket) {
  @rooms.retain(room => room.level != level)
  @rooms.push(Furnished { level, spots: basket.spots(), pins: basket.pins() })
}

// A save may have been edited, so a piece whose spot isn't allowed stays in the basket, unpinned.
pub fn Furnishing.restore(self, level: Level, basket: Basket) -> Basket {
  claim is_same_set(result, basket)

  saved = @rooms.first_where(room => room.level == level) else return basket
  var restored = basket
  for index in 0..basket.pieces.size {
    some(some(spot)) = saved.spots.get(index) else continue
    restored = restored.laying(index, spot) catch _ { continue }
    if saved.pins.get(index) == true { restored = restored.toggling_pin(index) }
  }

  restored
}
