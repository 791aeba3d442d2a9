// Puts each frame's scene together from the page's state.
import ./game
import ./moving
import ./paint/brush { Brush }
import ./paint/scene { Handling, Scene, ShownTrail }
import ./paint/spacing
import ./pulling
import ./rules/trail

// How much of a slide the player is shown while aiming.
const preview_length = 300.0

live is_new_here = game.level == :landing
  and game.progress.total() == 0
  and game.marks.is_empty()
  and pulling.band is none

live planned_spots = spacing.spots_for(game.place, game.planned)
live latest_spots = spacing.spots_for(game.slid_in, game.marks)

live handling = Handling {
  pull: pulling.band,
  selection: moving.selection.map(it => (it.at, it.size)),
  shows_ring: moving.shows_ring,
}

pub fn paint(blank: Brush, seconds: F64, seconds_since_delivery: F64?) {
  (place, planned, marks, slid_in) = (game.place, game.planned, game.marks, game.slid_in)
  latest = ShownTrail { place: slid_in, marks, spots: @latest_spots }
  at_the_start = Scene {
    place,
    tags: moving.tags,
    seconds,
    aim: game.aim,
    so_far: planned[..1],
    trail: latest,
    handling: @handling,
    seconds_since_delivery,
  }

  so_far = marks[..min(game.playhead + 1, marks.size)]
  scene.draw(blank, match game.phase {
    // While the player aims, the playroom shows the slide to come, and any other room the last one.
    :aiming if game.is_building => Scene {
      ..at_the_start,
      activity: :aiming([], false),
      trail: ShownTrail { place, marks: planned, spots: @planned_spots },
    }
    :aiming => Scene {
      ..at_the_start,
      activity: :aiming(trail.opening(planned, preview_length), @is_new_here),
      trail: ShownTrail { ..latest, is_last_try: true },
    }
    :sliding => Scene {
      ..at_the_start,
      so_far,
      activity: :moving,
      trail: ShownTrail { ..latest, marks: so_far },
    }
    :finished => Scene {
      ..at_the_start,
      so_far,
      activity: if so_far.size < marks.size { :moving } else { :resting },
    }
  })
}
