// Marks that are ten apart, from left to right.
fn marks_with(charges: [Charge]) -> List<Mark> {
  List.filled_by(charges.size, i => Mark { at: Vector { x: F64(i * 10) }, charge: charges[i] })
}

test "a stretch is as long as it can be, so that each change is numbered once" {
  expect stretches(marks_with([0, 0, 1, 1, 1, 0])) == [
    Stretch { from: 0, to: 2, charge: 0 },
    Stretch { from: 2, to: 5, charge: 1 },
    Stretch { from: 5, to: 6, charge: 0 },
  ]
}

test "the toe points the way that the slipper came, once it has gone somewhere" {
  expect heading(marks_with([0, 0, 0])) is none
  expect heading(marks_with([0, 0, 0, 0, 0])) == Vector { x: 30.0 }
}

test "an opening stops short of its length, or at the trail's end" {
  marks = marks_with([0, 0, 0, 0, 0])
  expect opening(marks, 25.0).size == 3 and opening(marks, 500.0).size == 5
}
