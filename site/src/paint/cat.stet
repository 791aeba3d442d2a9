// The cat, who sleeps until something happens to it.
import math { tau }
import ../rules/vector { Vector }
import ./brush { Brush, cream, gold, ink, scatter, shadow }

const fur = "#f0a04b"
const stripes = "#c9732b"
const light_fur = "#f7b96e"
const pink = "#f48f9b"

// `bristle` runs from 0 to 1 as a spark comes closer to reaching it.
pub type Mood = asleep(bristle: F64) | bumped | zapped

pub fn draw(brush: Brush, at: Vector, mood: Mood, seconds: F64) {
  brush.upright(at, () => {
    brush.disc(3.0, 5.0, 36.0, shadow)
    match mood {
      :asleep(bristle) => spikes(brush, bristle * 11.0)
      :bumped => spikes(brush, 5.0)
      :zapped => spikes(brush, 20.0 + (seconds * 30.0).sin() * 2.0)
    }

    body(brush, (seconds * 2.0).sin())
    brush.placed(Vector { x: -9.0, y: 4.0 }, if mood is :asleep(_) { -0.25 } else { 0.0 }, () => {
      head(brush)
      face(brush, mood)
    })

    if mood is :asleep(_) { snore(brush, Vector { x: 22.0, y: -30.0 }, seconds) }
  })
}

fn spikes(brush: Brush, length: F64) {
  if length < 0.5 { return }
  var outline = ""
  for i in 0..44 {
    radius = 33.0 + (if i % 2 == 0 { length * (0.7 + 0.5 * scatter(i)) + 2.0 } else { 0.0 })
    point = Vector.at_angle(F64(i) * tau / 44.0) * radius
    outline.add("{if i == 0 { "M" } else { "L" }}{point.x} {point.y}")
  }

  brush.shape(outline, light_fur)
}

fn body(brush: Brush, breath: F64) {
  brush.oval(0.0, -1.0, 35.0 + breath * 0.5, 33.5 + breath, fur)
  brush.curve("M-6 -32L-3 -21M8 -31L7 -19M21 -25L15 -15M31 -12L21 -7M33 3L23 3", stripes, 4.5)
  brush.curve("M29 12Q18 36 -14 29", stripes, 12.0)
  brush.curve("M-9 30L-16 28.5", cream, 12.0)
}

fn head(brush: Brush) {
  brush.curve("M-20 -4L-19 -25L-5 -15H5L19 -25L20 -4", stripes, 4.0)
  brush.shape("M-20 -4L-19 -25L-5 -15H5L19 -25L20 -4Z", light_fur)
  brush.shape("M-17 -11L-16.5 -20L-10 -15ZM17 -11L16.5 -20L10 -15Z", pink)
  brush.oval(0.0, 0.5, 23.0, 18.0, stripes)
  brush.oval(0.0, 0.0, 21.5, 16.5, light_fur)
  brush.oval(0.0, 7.5, 10.0, 7.0, cream)
  brush.shape("M-3 3H3L0 7Z", pink)
  brush.curve("M-12 6L-27 3M-12 9L-26 11M12 6L27 3M12 9L26 11", cream, 1.2)
}

fn face(brush: Brush, mood: Mood) {
  for x in [-9.0, 9.0] {
    match mood {
      :asleep(_) => brush.curve("M{x - 4.5} -3q4.5 5 9 0", ink, 2.0)
      :bumped => {
        brush.shape("M{x - 5.5} -4a5.5 5.5 0 0 0 11 0Z", gold)
        brush.curve("M{x} -3v3M{x * 1.7} -6L{x * 0.3} -3", ink, 2.2)
      }
      :zapped => {
        brush.disc(x, -4.0, 7.5, "#ffffff")
        brush.disc(x, -4.0, 2.2, ink)
      }
    }
  }

  if mood == :zapped { brush.oval(0.0, 11.5, 3.5, 4.0, ink) }
}

pub fn snore(brush: Brush, from: Vector, seconds: F64) {
  for letter in 0..2 {
    age = (seconds * 0.3 + F64(letter) * 0.5 + 0.2).floor_mod(1.0)
    brush.faded(min(age * 5.0, (1.0 - age) * 2.0), () => {
      // This is a stroke and not a letter, since text at a new size in each frame is slow.
      brush.upright(from + Vector { x: 14.0, y: -26.0 } * age, () => {
        size = 5.0 + age * 5.0
        brush.curve("M0 0h{size}l{-size} {size}h{size}", cream, 2.0)
      })
    })
  }
}
