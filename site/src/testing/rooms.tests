// Rooms that several files of tests share, most of them as a link describes them.
import ../rules/link { Design }
import ../rules/room { Room }
import ../rules/shove { Shove }
import ../rules/thing { Thing }
import ../rules/vector { Vector }

// The first playroom, with its wool, its minus balloon and its bucket marked in that order.
pub const gift = "86.56_110.470_896.190_wool.290.450_minus.470.340_nylon.600.190_cat.250.170"
  + "_bucket.780.480_basket.0.1.4"

// The shove that delivers in that room.
pub const builders_shove = Shove { bearing: 86, strength: 56 }

// The slipper is at (110, 100), and a strength of 51 takes it straight to the mat's middle.
pub const corridor = "90.51_110.100_896.100_wool.300.100_cat.500.400"

// A room whose six balloons keep this shove going round, and over the mat when it's cut off.
pub const whirl = "141.89_175.567_349.167_wool.525.283_cat.206.127" + "_minus.534.194".repeat(6)

// The toy chest stands 3 clear of the cat.
pub const cat_and_chest = "281.93_442.288_896.300_cat.300.300_chest.281.223"

pub fn design_in(text: Str) -> Design { link.read(text) else panic("unread") }
pub fn room_in(text: Str) -> Room { design_in(text).layout.place }

// The slipper starts at the left, and the bed is out of the way in the bottom right corner.
pub fn test_room(things: [Thing]) -> Room {
  Room { start: Vector { x: 100.0, y: 200.0 }, bed: Thing(:bed, 900.0, 500.0), things }
}
