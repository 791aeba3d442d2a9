// All of a room that never moves. It has a canvas of its own, which is seldom repainted.
import ../rules/room { Room }
import ./brush { Brush }
import ./floor
import ./furniture

pub fn draw(brush: Brush, place: Room) {
  floor.boards(brush)
  for thing in place.things {
    if thing.kind.role is :rug(carpet) { floor.rug(brush, thing, carpet) }
  }

  brush.glow(place.mat(), 260.0, "255 200 120", 0.3)
  floor.mat(brush, place.mat())
  floor.walls(brush)
  furniture.draw(brush, place.bed)
  for thing in place.things {
    if thing.is_solid() and not thing.is_figure() { furniture.draw(brush, thing) }
  }
}
