// The room on the screen, which is two canvases, one over the other.
import browser
import ./game
import ./hand
import ./moving
import ./paint/backdrop
import ./paint/brush { Brush, camera_for }
import ./paint/camera { Camera }
import ./paint/scene { Scene }
import ./paint/spacing
import ./playroom
import ./pulling
import ./rules/room { Room }
import ./rules/trail
import ./rules/vector { Vector }

// How much of a slide the player is shown while aiming.
const preview_length = 300.0

live is_new_here = game.level == :landing
  and game.progress.total() == 0
  and game.marks.is_empty()
  and pulling.band is none

// While the player aims, the playroom shows the slide to come, and any other room the last one.
live shows_plan = game.is_building and game.phase == :aiming

live spots = if @shows_plan {
  spacing.spots_for(game.place, game.planned)
} else {
  spacing.spots_for(game.slid_in, game.marks)
}

// Whether each piece on the floor is pinned.
live pins = if game.is_building {
  playroom.plan.marked.map(_ => false)
} else {
  game.basket.positions_out().map(index => game.basket.pieces[index].is_pinned)
}

// What the backdrop shows, or none while it's blank, as after the browser's graphics restart.
var painted: (Room, List<Bool>, Camera)? = none

fn paint_backdrop(canvas: HTMLCanvasElement) {
  canvas.on_contextrestored(_ => @painted = none)
  loop {
    frame = camera_for(canvas)
    if @painted != (game.place, @pins, frame) and Brush.on_blank(canvas, frame) is some(blank) {
      backdrop.draw(blank, game.place, game.level?.building() else :house, pins: @pins)
      @painted = (game.place, @pins, frame)
    }

    _ = await Window.next_frame()
  }
}

fn paint_scene(canvas: HTMLCanvasElement) {
  var delivered_at: F64? = none
  loop {
    seconds = await Window.next_frame() / 1000.0
    delivered_at = if game.outcome == :delivered { delivered_at else seconds } else { none }
    blank = Brush.on_blank(canvas, camera_for(canvas)) else continue

    // For someone who has asked for less motion, nothing idles and the confetti is already over.
    if Window.matches_media("(prefers-reduced-motion: reduce)") {
      paint_frame(blank, 0.0, delivered_at.map(_ => F64.infinity()))
    } else {
      paint_frame(blank, seconds, delivered_at.map(then => seconds - then))
    }
  }
}

fn paint_frame(blank: Brush, seconds: F64, seconds_since_delivery: F64?) {
  (place, planned, marks, slid_in) = (game.place, game.planned, game.marks, game.slid_in)
  pinned = @pins
  start = Scene {
    place,
    pins: pinned,
    aim: game.aim,
    seconds,
    so_far: planned[..1],
    spots: @spots,
    pull: pulling.band,
    shows_ring: moving.shows_ring,
    selection: moving.selection.map(it => (it.at, it.size)),
  }

  so_far = marks[..min(game.playhead + 1, marks.size)]
  scene.draw(blank, match game.phase {
    :aiming if @shows_plan => Scene { ..start, is_aiming: true, trail: planned }
    :aiming => Scene {
      ..start,
      is_aiming: true,
      is_coaching: @is_new_here,
      ghost: marks,
      ghost_place: slid_in,
      preview: trail.opening(planned, preview_length),
    }
    :sliding => Scene { ..start, so_far, trail: so_far, is_moving: true }
    :finished => Scene {
      ..start,
      so_far,
      trail: marks,
      is_moving: so_far.size < marks.size,
      seconds_since_delivery,
    }
  })
}

// How the canvas lay in the window at a press. A drag is measured by that, so that it goes only as
// far as the pointer does, even if the page is scrolled or resized under it.
data Press { left: F64, top: F64, frame: Camera }

// One for each pointer that's down.
var presses = Map<Int, Press>()

fn Press.point_of(self, event: PointerEvent) -> Vector {
  @frame.in_room(event.client_x - @left, event.client_y - @top)
}

fn begin_drag(event: PointerEvent) {
  if event.button != 0 { return }
  press = Press {
    left: event.client_x - event.x,
    top: event.client_y - event.y,
    frame: Camera { width: event.width, height: event.height },
  }

  @presses[event.id] = press
  at = press.point_of(event)
  if not moving.grab(event.id, at) { pulling.begin(event.id, at) }
}

fn drag(event: PointerEvent) {
  to = @presses.get(event.id)?.point_of(event) else return
  moving.drag(event.id, to)
  pulling.move(event.id, to)
}

fn let_go(pointer: Int) {
  _ = @presses.swap_remove(pointer)
  hand.drop(pointer)
}

pub view Stage() {
  <div class="stage">
    <canvas id="backdrop" aria-hidden="true" on.mount={await paint_backdrop(element)}></canvas>
    <canvas
      id="room"
      role="img"
      aria-label="The room, from above"
      tabindex="0"
      on.mount={await paint_scene(element)}
      on.pointerdown={begin_drag(event)}
      on.pointermove={drag(event)}
      on.pointerup={
        let_go(event.id)
        pulling.release(event.id)
      }
      on.pointercancel={
        let_go(event.id)
        pulling.cancel()
      }
    ></canvas>
  </div>
}
