// All that moves in a room, put together for one frame.
import ../rules/basket { Tag }
import ../rules/charge { signed }
import ../rules/motion { strikes }
import ../rules/room { Room, gap }
import ../rules/shove { Shove }
import ../rules/slide { Mark }
import ../rules/spark
import ../rules/trail
import ../rules/vector { Vector }
import ../rules/verdict { touches }
import ./brush { Brush }
import ./cat { Mood }
import ./coach
import ./effects
import ./figures
import ./numbers
import ./slipper
import ./tag
import ./track

const confetti_seconds = 1.6

pub data Scene {
  place: read Room,
  tags: [Tag] = [],
  aim: Shove,
  // The clock for things that idle, such as the cat's breathing.
  seconds: F64,
  // The slide up to where the slipper is, which is a single mark before it's shoved.
  so_far: [Mark],
  is_aiming: Bool = false,
  is_coaching: Bool = false,
  is_moving: Bool = false,
  // The trail to show, which goes on past the slipper when a slide is wound back.
  trail: [Mark] = [],
  // While the player aims, these are the last try and the start of the next.
  ghost: [Mark] = [],
  preview: [Mark] = [],
  // The room as it lay for the last try, which is where its bolts landed.
  ghost_place: read Room? = none,
  // Where the numbers stand, on the trail or the last try. A scene never has both.
  spots: [Vector] = [],
  // The two ends of the band that's being pulled.
  pull: (Vector, Vector)? = none,
  // The middle and the size of what's selected.
  selection: (Vector, Vector)? = none,
  shows_ring: Bool = false,
  seconds_since_delivery: F64? = none,
}

spec fn is_latest(mark: Mark, marks: [Mark]) -> Bool {
  not marks.is_empty() and identical(mark, marks[marks.size - 1])
}

// Every charge that the slipper comes to is written, even if a spark takes it in the same tick.
spec fn is_written(marks: [Mark]) -> Bool {
  every i in 1..marks.size {
    if marks[i].gathered() != marks[i - 1].charge {
      Brush.write(text: signed(marks[i].gathered())) called
    }
  }
}

pub fn draw(brush: Brush, scene: Scene) {
  // The slipper wears the charge of the point that it's on, even when a slide is wound back.
  claim before slipper.draw(_, mark) { is_latest(mark, scene.so_far) }
  claim before slipper.reach(_, mark) { is_latest(mark, scene.so_far) }

  // The last try has its numbers, as the trail on show does.
  claim scene.so_far.is_empty() or is_written(scene.trail)
  claim scene.so_far.is_empty() or scene.ghost_place is none or is_written(scene.ghost)

  // No line or bolt of a trail is painted once a number has been, and nor is the aim.
  claim never uses track.draw except [draw_lines]
  claim never uses effects.bolts except [draw_lines]
  claim never uses effects.flashes except [draw_lines]
  claim before draw_lines(_) { not numbers.bead called }
  claim before slipper.arrow(_) { not numbers.bead called }
  claim before track.preview(_) { not numbers.bead called }

  now = scene.so_far.last() else return
  place = scene.place
  if scene.shows_ring { effects.keep_out(brush, place.mat()) }
  if scene.ghost_place is some(as_it_lay) {
    brush.faded(0.45, () => draw_lines(brush, as_it_lay, scene.ghost, []))
  }

  slipper.reach(brush, now)
  draw_figures(brush, scene, now)
  track.preview(brush, scene.preview)
  has_last_numbers = scene.ghost_place is not none and not scene.spots.is_empty()
  if scene.is_aiming { slipper.arrow(brush, now.at, scene.aim, has_last_numbers) }
  draw_lines(brush, place, scene.trail, if scene.is_moving { scene.so_far } else { [] })
  if scene.selection is some((at, size)) { effects.outline(brush, at, size) }
  if scene.pull is some((from, to)) { slipper.band(brush, from, to) }
  if scene.ghost_place is some(as_it_lay) {
    numbers.draw(brush, as_it_lay, scene.ghost, scene.spots)
  }

  numbers.draw(brush, place, scene.trail, scene.spots)

  heading = trail.heading(scene.so_far) else scene.aim.direction()
  if now.has_sock {
    figures.sock(brush, now.at - heading.with_length(34.0), heading.angle() + 1.2)
  }

  slipper.draw(brush, now, heading)
  if scene.is_coaching { coach.draw(brush, place, scene.seconds) }
  if scene.seconds_since_delivery is some(since) and since < confetti_seconds {
    effects.confetti(brush, place.mat(), since / confetti_seconds)
  }
}

// A trail without its numbers. The latest sparks in `flashing` flash.
fn draw_lines(brush: Brush, place: Room, marks: [Mark], flashing: [Mark]) {
  claim never uses numbers.bead

  effects.bolts(brush, place, marks)
  track.draw(brush, marks)
  effects.flashes(brush, place, flashing)
}

fn draw_figures(brush: Brush, scene: Scene, now: Mark) {
  (place, seconds) = (scene.place, scene.seconds)
  figures.sleeper(brush, place.bed, scene.seconds_since_delivery is not none, seconds)
  if place.sock is some(sock) and not now.has_sock {
    brush.glow(sock, 40.0, "155 227 181", 0.3)
    figures.sock(brush, sock, 0.4 + (seconds * 1.5).sin() * 0.08)
  }

  for index, thing in place.things {
    if thing.kind == :cat {
      cat.draw(brush, thing.at, mood_of(index, scene, now), seconds)
    }

    if thing.kind.role is :balloon(held) {
      figures.tug(brush, thing.at, held, now, seconds)
      figures.balloon(brush, thing.at, held, now, seconds)
      tag.draw(brush, place, index, scene.tags)
    }
  }
}

// `index` is the cat's position in the room's things.
fn mood_of(index: Size, scene: Scene, now: Mark) -> Mood {
  // A cat wakes just for what has happened to it, and not to another.
  spec is_zapped = any mark in scene.so_far { mark.spark?.target == index }
  spec is_touched = any mark in scene.so_far {
    strikes(mark.bump, index) or gap(scene.place.things[index], mark.at) < 1.0
  }

  claim (result is :zapped) == is_zapped
  claim (result is :bumped) == (is_touched and not is_zapped)

  the_cat = scene.place.things[index]
  if scene.so_far.any(mark => mark.spark?.target == index) { return :zapped }
  if scene.so_far.any(mark => touches(scene.place, index, mark)) { return :bumped }
  if now.charge == 0 { return :asleep(0.0) }
  margin = gap(the_cat, now.at) - spark.reach(now.charge)
  :asleep((1.0 - margin / 110.0).clamp(0.0, 1.0))
}
