// All that moves in a room, put together for one frame.
import ../rules/basket { Tag }
import ../rules/charge { signed }
import ../rules/motion { strikes }
import ../rules/room { Room, gap }
import ../rules/shove { Shove }
import ../rules/slide { Mark }
import ../rules/spark
import ../rules/trail
import ../rules/vector { Vector }
import ../rules/verdict { touches }
import ./brush { Brush }
import ./cat { Mood }
import ./coach
import ./effects
import ./figures
import ./numbers
import ./slipper
import ./tag
import ./track

const confetti_seconds = 1.6

pub data Scene {
  place: read Room,
  tags: [Tag] = [],
  // The clock for things that idle, such as the cat's breathing.
  seconds: F64,
  aim: Shove,
  // The slide up to where the slipper is, which is a single mark before it's shoved.
  so_far: [Mark],
  activity: Activity = :resting,
  trail: ShownTrail,
  handling: Handling = Handling {},
  seconds_since_delivery: F64? = none,
}

// What the slipper is doing. `preview` is the start of the slide that's being aimed.
pub type Activity = resting | aiming(preview: [Mark], is_coaching: Bool) | moving

// The one trail that's on the floor. It goes on past the slipper when a slide is wound back.
pub data ShownTrail {
  // The room as it lay for that slide, which is where its bolts landed.
  place: read Room,
  marks: [Mark] = [],
  // Where its numbers stand.
  spots: [Vector] = [],
  // The last try's lines are faded, and lie under all that moves.
  is_last_try: Bool = false,
}

// What shows of the player's hand.
pub data Handling {
  // The two ends of the band that's being pulled.
  pull: (Vector, Vector)? = none,
  // The middle and the size of what's selected.
  selection: (Vector, Vector)? = none,
  shows_ring: Bool = false,
}

spec fn is_latest(mark: Mark, marks: [Mark]) -> Bool {
  not marks.is_empty() and identical(mark, marks[marks.size - 1])
}

// Every charge that the slipper comes to is written, even if a spark takes it in the same tick.
spec fn is_written(marks: [Mark]) -> Bool {
  every i in 1..marks.size {
    if marks[i].gathered() != marks[i - 1].charge {
      Brush.write(text: signed(marks[i].gathered())) called
    }
  }
}

pub fn draw(brush: Brush, scene: Scene) {
  // The slipper wears the charge of the point that it's on, even when a slide is wound back.
  claim before slipper.draw(_, mark) { is_latest(mark, scene.so_far) }
  claim before slipper.reach(_, mark) { is_latest(mark, scene.so_far) }

  // The trail has its numbers, even if it's the last try's.
  claim scene.so_far.is_empty() or is_written(scene.trail.marks)

  // No line or bolt of a trail is painted once a number has been, and nor is the aim.
  claim never uses track.draw except [draw_lines]
  claim never uses effects.bolts except [draw_lines]
  claim never uses effects.flashes except [draw_lines]
  claim before draw_lines(_) { not numbers.bead called }
  claim before slipper.arrow(_) { not numbers.bead called }
  claim before track.preview(_) { not numbers.bead called }

  now = scene.so_far.last() else return
  (place, shown, handling) = (scene.place, scene.trail, scene.handling)
  if handling.shows_ring { effects.keep_out(brush, place.mat()) }
  if shown.is_last_try { brush.faded(0.45, () => draw_lines(brush, shown, [])) }
  slipper.reach(brush, now)
  draw_figures(brush, scene, now)
  if scene.activity is :aiming(preview, _) {
    track.preview(brush, preview)
    slipper.arrow(brush, now.at, scene.aim, shown.is_last_try and not shown.spots.is_empty())
  }

  if not shown.is_last_try {
    draw_lines(brush, shown, if scene.activity is :moving { scene.so_far } else { [] })
  }

  if handling.selection is some((at, size)) { effects.outline(brush, at, size) }
  if handling.pull is some((from, to)) { slipper.band(brush, from, to) }
  numbers.draw(brush, shown.place, shown.marks, shown.spots)

  heading = trail.heading(scene.so_far) else scene.aim.direction()
  if now.has_sock {
    figures.sock(brush, now.at - heading.with_length(34.0), heading.angle() + 1.2)
  }

  slipper.draw(brush, now, heading)
  if scene.activity is :aiming(_, is_coaching) and is_coaching {
    coach.draw(brush, place, scene.seconds)
  }

  if scene.seconds_since_delivery is some(since) and since < confetti_seconds {
    effects.confetti(brush, place.mat(), since / confetti_seconds)
  }
}

// A trail without its numbers. The latest sparks in `flashing` flash.
fn draw_lines(brush: Brush, shown: ShownTrail, flashing: [Mark]) {
  claim never uses numbers.bead

  effects.bolts(brush, shown.place, shown.marks)
  track.draw(brush, shown.marks)
  effects.flashes(brush, shown.place, flashing)
}

fn draw_figures(brush: Brush, scene: Scene, now: Mark) {
  (place, seconds) = (scene.place, scene.seconds)
  figures.sleeper(brush, place.bed, scene.seconds_since_delivery is not none, seconds)
  if place.sock is some(sock) and not now.has_sock {
    brush.glow(sock, 40.0, "155 227 181", 0.3)
    figures.sock(brush, sock, 0.4 + (seconds * 1.5).sin() * 0.08)
  }

  for index, thing in place.things {
    if thing.kind == :cat {
      cat.draw(brush, thing.at, mood_of(index, scene, now), seconds)
    }

    if thing.kind.role is :balloon(held) {
      figures.tug(brush, thing.at, held, now, seconds)
      figures.balloon(brush, thing.at, held, now, seconds)
      tag.draw(brush, place, index, scene.tags)
    }
  }
}

// `index` is the cat's position in the room's things.
fn mood_of(index: Size, scene: Scene, now: Mark) -> Mood {
  // A cat wakes just for what has happened to it, and not to another.
  spec is_zapped = any mark in scene.so_far { mark.spark?.target == index }
  spec is_touched = any mark in scene.so_far {
    strikes(mark.bump, index) or gap(scene.place.things[index], mark.at) < 1.0
  }

  claim (result is :zapped) == is_zapped
  claim (result is :bumped) == (is_touched and not is_zapped)

  the_cat = scene.place.things[index]
  if scene.so_far.any(mark => mark.spark?.target == index) { return :zapped }
  if scene.so_far.any(mark => touches(scene.place, index, mark)) { return :bumped }
  if now.charge == 0 { return :asleep(0.0) }
  margin = gap(the_cat, now.at) - spark.reach(now.charge)
  :asleep((1.0 - margin / 110.0).clamp(0.0, 1.0))
}
