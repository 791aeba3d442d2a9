// The room on the screen, which is two canvases, one over the other.
import browser
import ./game
import ./paint/backdrop
import ./paint/brush { Brush, camera_for }
import ./paint/camera { Camera }
import ./paint/scene { Scene }
import ./rules/room { Room }
import ./rules/trail

// How much of a slide the player is shown while aiming.
const preview_length = 300.0

fn paint_backdrop(canvas: HTMLCanvasElement) {
  var painted: (Room, Camera)? = none
  loop {
    frame = camera_for(canvas)
    if painted != (game.place, frame) and Brush.on_blank(canvas, frame) is some(blank) {
      backdrop.draw(blank, game.place)
      painted = (game.place, frame)
    }

    _ = await Window.next_frame()
  }
}

fn paint_scene(canvas: HTMLCanvasElement) {
  loop {
    _ = await Window.next_frame()
    if Brush.on_blank(canvas, camera_for(canvas)) is some(blank) { paint_frame(blank) }
  }
}

fn paint_frame(blank: Brush) {
  (place, planned, marks) = (game.place, game.planned, game.marks)
  start = Scene { place, aim: game.aim, so_far: planned[..1] }
  so_far = marks[..min(game.playhead + 1, marks.size)]
  scene.draw(blank, match game.phase {
    :aiming => Scene { ..start, ghost: marks, preview: trail.opening(planned, preview_length) }
    :sliding => Scene { ..start, so_far, trail: so_far }
    :finished => Scene { ..start, so_far, trail: marks }
  })
}

pub view Stage() {
  <div class="stage">
    <canvas id="backdrop" aria-hidden="true" on.mount={await paint_backdrop(element)}></canvas>
    <canvas
      id="room"
      role="img"
      aria-label="The room, from above"
      on.mount={await paint_scene(element)}
    ></canvas>
  </div>
}
