// Plain shapes on a canvas. Each is placed by its middle.
import browser
import math { pi, tau }
import ../rules/charge { Charge }
import ../rules/vector { Vector }
import ./camera { Camera, wall }

pub const ink = "#211a2e"
pub const cream = "#fff4dc"
pub const gold = "#ffd166"
pub const shadow = "rgb(20 10 30 / 0.32)"

// Plus is always coral and minus is always sky blue, here and in style.css.
pub fn color_of(charge: Charge) -> Str {
  if charge > 0 { "#ff8a6b" } else if charge < 0 { "#6cc5ff" } else { "#e6dccb" }
}

pub data Brush { pen: CanvasRenderingContext2D }

// The canvas's size on the screen, in the screen's own pixels.
pub fn camera_for(canvas: HTMLCanvasElement) -> Camera {
  Camera {
    width: (F64(canvas.client_width) * window.device_pixel_ratio).round(),
    height: (F64(canvas.client_height) * window.device_pixel_ratio).round(),
  }
}

// For a picture that never changes. A canvas comes back blank after the browser's graphics restart.
pub fn keep_painted(canvas: HTMLCanvasElement, paint: fn()) {
  loop {
    paint()
    _ = await canvas.next_contextrestored()
  }
}

// Wipes a canvas, and gives a brush that paints on it in the room's units.
pub fn Brush.on_blank(canvas: HTMLCanvasElement, frame: Camera) -> Brush? {
  if F64(canvas.width) != frame.width { canvas.width = frame.width }
  if F64(canvas.height) != frame.height { canvas.height = frame.height }
  pen = try canvas.get_context("2d")
  pen.reset_transform()
  pen.clear_rect(0, 0, frame.width, frame.height)
  if frame.is_turned() {
    pen.translate(0, frame.height)
    pen.rotate(-pi / 2.0)
  }

  pen.scale(frame.scale(), frame.scale())
  pen.translate(wall, wall)
  pen.line_cap = :round
  pen.line_join = :round
  Brush { pen }
}

pub fn Brush.oval(self, x: F64, y: F64, half_width: F64, half_height: F64, color: Str) {
  @pen.begin_path()
  @pen.ellipse(x, y, half_width, half_height, 0, 0, tau)
  @fill(color)
}

pub fn Brush.disc(self, x: F64, y: F64, radius: F64, color: Str) {
  @oval(x, y, radius, radius, color)
}

pub fn Brush.ring(self, x: F64, y: F64, radius: F64, color: Str, width: F64) {
  @pen.begin_path()
  @pen.arc(x, y, radius, 0, tau)
  @stroke(color, width)
}

pub fn Brush.box(self, x: F64, y: F64, width: F64, height: F64, color: Str, corner: F64 = 0.0) {
  @pen.begin_path()
  @pen.round_rect(x - width / 2.0, y - height / 2.0, width, height, [corner])
  @fill(color)
}

pub fn Brush.line(self, x1: F64, y1: F64, x2: F64, y2: F64, color: Str, width: F64) {
  @pen.begin_path()
  @pen.move_to(x1, y1)
  @pen.line_to(x2, y2)
  @stroke(color, width)
}

pub fn Brush.polyline(self, points: [Vector], color: Str, width: F64) {
  @pen.begin_path()
  for point in points { @pen.line_to(point.x, point.y) }
  @stroke(color, width)
}

// These two take a path as SVG writes one.
pub fn Brush.shape(self, path: Str, color: Str) {
  @pen.fill_style = color
  @pen.fill(Path2D(path))
}

pub fn Brush.curve(self, path: Str, color: Str, width: F64) {
  @pen.stroke_style = color
  @pen.line_width = width
  @pen.stroke(Path2D(path))
}

// A pool of light, whose `rgb` is three numbers such as "255 200 120".
pub fn Brush.glow(self, at: Vector, radius: F64, rgb: Str, strength: F64) {
  light = @pen.create_radial_gradient(at.x, at.y, 0, at.x, at.y, radius)
  light.add_color_stop(0, "rgb({rgb} / {strength})")
  light.add_color_stop(1, "rgb({rgb} / 0)")
  @pen.fill_style = light
  @pen.fill_rect(at.x - radius, at.y - radius, radius * 2.0, radius * 2.0)
}

// Draws with the origin moved to `at`, and then puts every setting of the pen back.
pub fn Brush.placed(self, at: Vector, angle: F64, draw: fn()) {
  @pen.save()
  @pen.translate(at.x, at.y)
  @pen.rotate(angle)
  draw()
  @pen.restore()
}

// The same, but the right way up on the screen, however the room or the thing has been turned.
pub fn Brush.upright(self, at: Vector, draw: fn()) {
  matrix = @pen.get_transform()
  @placed(at, -matrix.b.atan2(matrix.a), draw)
}

pub fn Brush.faded(self, opacity: F64, draw: fn()) {
  @pen.save()
  @pen.global_alpha = @pen.global_alpha * opacity.clamp(0.0, 1.0)
  draw()
  @pen.restore()
}

pub fn Brush.write(self, text: Str, at: Vector, size: F64, color: Str, outline: Str? = none) {
  @upright(at, () => {
    @pen.font = "800 {size}px ui-rounded, system-ui, sans-serif"
    @pen.text_align = :center
    @pen.text_baseline = :middle
    if outline is some(edge) {
      @pen.stroke_style = edge
      @pen.line_width = size / 4.0
      @pen.stroke_text(text, 0, 0)
    }

    @pen.fill_style = color
    @pen.fill_text(text, 0, 0)
  })
}

// A plus or a minus, so that color is never the only thing that tells the kinds apart.
pub fn Brush.sign(self, is_plus: Bool, at: Vector, size: F64, color: Str) {
  @upright(at, () => {
    @line(-size, 0.0, size, 0.0, color, size * 0.55)
    if is_plus { @line(0.0, -size, 0.0, size, color, size * 0.55) }
  })
}

fn Brush.fill(self, color: Str) {
  @pen.fill_style = color
  @pen.fill()
}

fn Brush.stroke(self, color: Str, width: F64) {
  @pen.stroke_style = color
  @pen.line_width = width
  @pen.stroke()
}

// A number from 0 to 1 that looks random, but is the same for a seed in every frame.
pub fn scatter(seed: Int) -> F64 { ((F64(seed) * 12.9898).sin() * 43758.5453).floor_mod(1.0) }
