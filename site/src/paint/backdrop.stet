// All of a room that never moves. It has a canvas of its own, which is seldom repainted.
import ../rules/basket { Tag }
import ../rules/level { Building }
import ../rules/room { Room }
import ./brush { Brush }
import ./floor
import ./furniture
import ./tag

pub fn draw(brush: Brush, place: Room, building: Building, tags: [Tag] = []) {
  if building == :cottage { floor.flagstones(brush) } else { floor.boards(brush) }
  for index, thing in place.things {
    :rug(carpet) = thing.kind.role else continue
    floor.rug(brush, thing, carpet)
    tag.draw(brush, place, index, tags)
  }

  brush.glow(place.mat(), 260.0, "255 200 120", 0.3)
  floor.mat(brush, place.mat())
  floor.walls(brush, building)
  furniture.draw(brush, place.bed)
  for index, thing in place.things {
    if thing.is_figure() or not thing.is_solid() { continue }
    furniture.draw(brush, thing)
    tag.draw(brush, place, index, tags)
  }
}
