// All that moves in a room, put together for one frame.
import ../rules/room { Room }
import ../rules/shove { Shove }
import ../rules/slide { Mark }
import ../rules/trail
import ./brush { Brush }
import ./slipper
import ./track

pub data Scene {
  place: read Room,
  aim: Shove,
  // The slide up to where the slipper is, which is a single mark before it's shoved.
  so_far: [Mark],
  // The trail to show, which goes on past the slipper when a slide is wound back.
  trail: [Mark] = [],
  // While the player aims, these are the last try and the start of the next.
  ghost: [Mark] = [],
  preview: [Mark] = [],
}

pub fn draw(brush: Brush, scene: Scene) {
  now = scene.so_far.last() else return
  brush.faded(0.45, () => track.draw(brush, scene.ghost))
  slipper.reach(brush, now)
  track.draw(brush, scene.trail)
  if not scene.preview.is_empty() {
    track.preview(brush, scene.preview)
    slipper.arrow(brush, now.at, scene.aim)
  }

  slipper.draw(brush, now, trail.heading(scene.so_far) else scene.aim.direction())
}
