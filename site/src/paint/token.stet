// A small picture of one kind of thing, for a button.
import browser
import ../rules/slide { Mark }
import ../rules/thing { Kind, Thing }
import ../rules/vector { Vector }
import ./brush { Brush, keep_painted }
import ./cat
import ./figures
import ./furniture

pub fn show(canvas: HTMLCanvasElement, kind: Kind) {
  await keep_painted(canvas, () => draw(canvas, kind))
}

fn draw(canvas: HTMLCanvasElement, kind: Kind) {
  pen = canvas.get_context("2d") else return
  half = F64(canvas.width) / 2.0
  scale = half * 1.7 / max(max(kind.width, kind.height), 44.0)
  pen.set_transform(scale, 0, 0, scale, half, half)
  pen.line_cap = :round
  brush = Brush { pen }
  match kind.role {
    :rug(carpet) => {
      brush.box(
        0.0,
        0.0,
        220.0,
        180.0,
        if carpet == :wool { "#a8433f" } else { "#2d5c9c" },
        corner: 20.0,
      )
      brush.sign(carpet == :wool, Vector {}, 40.0, "#ffffff")
    }
    :balloon(held) => figures.balloon(brush, Vector {}, held, Mark { at: Vector {} }, 0.0)
    _ if kind == :cat => cat.draw(brush, Vector {}, :asleep(0.0), 0.0)
    _ => furniture.draw(brush, Thing(kind, 0.0, 0.0))
  }
}
