// All that makes one room of the house or the cottage.
import ./room { Room }
import ./shove { Shove }
import ./thing { Thing }

pub data Blueprint {
  title: Text,
  lesson: Text,
  // The room without its basket's pieces.
  room: Room,
  // The basket's pieces, where the hint lays them.
  answer: List<Thing> = [],
  // A shove that then delivers the slipper, with some leeway on every side.
  shove: Shove,
}
