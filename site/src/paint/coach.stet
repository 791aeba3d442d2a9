// What a newcomer sees before their first shove: where to stop, and a pull being acted out.
import ../rules/room { Room }
import ../rules/vector { Vector }
import ./brush { Brush, cream, gold, ink }
import ./slipper

pub fn draw(brush: Brush, place: Room, seconds: F64) {
  age = (seconds / 2.0 + 0.6).floor_mod(1.0)
  stretch = 1.0 - (1.0 - min(age * 1.6, 1.0)).powi(2)
  pull = (place.start - place.mat()).with_length(125.0 * stretch)
  brush.faded((1.0 - age) * 6.0, () => slipper.band(brush, place.start, place.start + pull))
  brush.upright(place.start, () => {
    brush.write("Pull back, and let go", Vector { y: 68.0 }, 21.0, cream, outline: ink)
  })

  brush.upright(place.mat(), () => {
    brush.write("Stop here", Vector { y: 76.0 }, 21.0, gold, outline: ink)
  })
}
