// The room on the screen.
import browser
import ./paint/backdrop
import ./paint/brush { Brush, camera_for }
import ./paint/camera { Camera }
import ./rules/room { Room }
import ./rules/thing { Thing }
import ./rules/vector { Vector }

var place = Room {
  start: Vector { x: 110.0, y: 300.0 },
  bed: Thing(:bed, 896.0, 300.0),
  things: [
    Thing(:wool, 300.0, 300.0),
    Thing(:nylon, 560.0, 300.0),
    Thing(:doorknob, 500.0, 18.0),
    Thing(:radiator, 200.0, 20.0),
    Thing(:bucket, 100.0, 500.0),
    Thing(:robot, 200.0, 500.0),
    Thing(:sofa, 400.0, 550.0).turned(),
    Thing(:shelf, 700.0, 30.0),
    Thing(:chest, 650.0, 550.0),
    Thing(:plant, 800.0, 550.0),
  ],
}

fn paint_backdrop(canvas: HTMLCanvasElement) {
  var painted: (Room, Camera)? = none
  loop {
    frame = camera_for(canvas)
    if painted != (@place, frame) and Brush.on_blank(canvas, frame) is some(blank) {
      backdrop.draw(blank, @place)
      painted = (@place, frame)
    }

    _ = await Window.next_frame()
  }
}

pub view Stage() {
  <div class="stage">
    <canvas id="backdrop" aria-hidden="true" on.mount={await paint_backdrop(element)}></canvas>
  </div>
}
