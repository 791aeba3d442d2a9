// The room on the screen, which is two canvases, one over the other. This keeps them painted.
import browser
import ./frame
import ./game
import ./moving
import ./paint/backdrop
import ./paint/brush { Brush, camera_for }
import ./paint/camera { Camera }
import ./pointers
import ./rules/basket { Tag }
import ./rules/room { Room }

// What the backdrop shows, or none while it's blank, as after the browser's graphics restart.
var painted: (Room, List<Tag>, Camera)? = none

fn paint_backdrop(canvas: HTMLCanvasElement) {
  canvas.on_contextrestored(_ => @painted = none)
  loop {
    fit = camera_for(canvas)
    if @painted != (game.place, moving.tags, fit) and Brush.on_blank(canvas, fit) is some(blank) {
      backdrop.draw(blank, game.place, game.level?.building else :house, tags: moving.tags)
      @painted = (game.place, moving.tags, fit)
    }

    _ = await Window.next_frame()
  }
}

fn paint_scene(canvas: HTMLCanvasElement) {
  var delivered_at: F64? = none
  loop {
    seconds = await Window.next_frame() / 1000.0
    delivered_at = if game.outcome == :delivered { delivered_at else seconds } else { none }
    blank = Brush.on_blank(canvas, camera_for(canvas)) else continue

    // For someone who has asked for less motion, nothing idles and the confetti is already over.
    if Window.matches_media("(prefers-reduced-motion: reduce)") {
      frame.paint(blank, 0.0, delivered_at.map(_ => F64.infinity()))
    } else {
      frame.paint(blank, seconds, delivered_at.map(then => seconds - then))
    }
  }
}

pub view Stage() {
  <div class="stage">
    <canvas id="backdrop" aria-hidden="true" on.mount={await paint_backdrop(element)}></canvas>
    <canvas
      id="room"
      role="img"
      aria-label="The room, from above"
      tabindex="0"
      on.mount={await paint_scene(element)}
      on.pointerdown={pointers.press(event)}
      on.pointermove={pointers.move(event)}
      on.pointerup={pointers.release(event.id)}
      on.pointercancel={pointers.cancel(event.id)}
    ></canvas>
  </div>
}
