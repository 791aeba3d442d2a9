// Puts each frame's scene together from the page's state.
import ./game
import ./moving
import ./paint/brush { Brush }
import ./paint/scene { Scene }
import ./paint/spacing
import ./pulling
import ./rules/trail

// How much of a slide the player is shown while aiming.
const preview_length = 300.0

live is_new_here = game.level == :landing
  and game.progress.total() == 0
  and game.marks.is_empty()
  and pulling.band is none

// While the player aims, the playroom shows the slide to come, and any other room the last one.
live shows_plan = game.is_building and game.phase == :aiming

live spots = if @shows_plan {
  spacing.spots_for(game.place, game.planned)
} else {
  spacing.spots_for(game.slid_in, game.marks)
}

pub fn paint(blank: Brush, seconds: F64, seconds_since_delivery: F64?) {
  (place, planned, marks, slid_in) = (game.place, game.planned, game.marks, game.slid_in)
  tags = moving.tags
  start = Scene {
    place,
    tags,
    aim: game.aim,
    seconds,
    so_far: planned[..1],
    spots: @spots,
    pull: pulling.band,
    shows_ring: moving.shows_ring,
    selection: moving.selection.map(it => (it.at, it.size)),
  }

  so_far = marks[..min(game.playhead + 1, marks.size)]
  scene.draw(blank, match game.phase {
    :aiming if @shows_plan => Scene { ..start, is_aiming: true, trail: planned }
    :aiming => Scene {
      ..start,
      is_aiming: true,
      is_coaching: @is_new_here,
      ghost: marks,
      ghost_place: slid_in,
      preview: trail.opening(planned, preview_length),
    }
    :sliding => Scene { ..start, so_far, trail: so_far, is_moving: true }
    :finished => Scene {
      ..start,
      so_far,
      trail: marks,
      is_moving: so_far.size < marks.size,
      seconds_since_delivery,
    }
  })
}
