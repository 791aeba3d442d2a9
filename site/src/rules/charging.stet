// How the charge on a whole trail measures the sliding. This is proved from the rules for one tick,
// and none of it is built into the page.
import ./room { Room }
import ./shove { Shove }
import ./slide { Mark, gathers, trail_of }

// The sliding from one mark to the next, which counts up on wool and down on nylon.
spec fn rubbing(place: Room, before: Mark, after: Mark) -> F64 {
  match place.carpet_at(after.at) {
    some(:wool) => after.at.distance_to(before.at)
    some(:nylon) => -after.at.distance_to(before.at)
    none => 0.0
  }
}

// How much further the slipper slid on wool than on nylon, between two marks.
spec fn net_rubbing(place: Room, marks: [Mark], from: Int, to: Int) -> F64 {
  require 0 <= from <= to < marks.size
  decreases to

  if to == from { return 0.0 }
  net_rubbing(place, marks, from, to - 1) + rubbing(place, marks[to - 1], marks[to])
}

// The slipper wasn't full, didn't spark, and went no further than one unit takes.
spec fn is_plain_tick(before: Mark, after: Mark) -> Bool {
  before.charge.abs() < 9 and after.spark is none and after.at.distance_to(before.at) <= 32.0
}

spec fn is_plain_run(marks: [Mark], from: Int, to: Int) -> Bool {
  0 <= from <= to < marks.size
    and every i in from + 1..=to { is_plain_tick(marks[i - 1], marks[i]) }
}

// Since the start or the last spark, there's been one unit for each 32 of sliding, to within a
// unit.
pub proof fn charge_measures_the_sliding(place: Room, shove: Shove, from: Size, to: Size) {
  spec marks = trail_of(place, shove)

  require is_plain_run(marks, from, to), from == 0 or marks[from].spark is not none

  claim (F64(marks[to].charge) * 32.0 - net_rubbing(place, marks, from, to)).abs() <= 32.001

  rubbing_adds_up(place, marks, from, to)
}

// All the rubbing that a slipper holds, in whole units and in part of one.
spec fn held(mark: Mark) -> F64 { F64(mark.charge) * 32.0 + mark.rubbed }

// Whether a mark holds that much rubbing, allowing for the rounding in so many ticks.
spec fn accounts_for(mark: Mark, total: F64, ticks: Int) -> Bool {
  0 <= ticks <= 2400
    and mark.rubbed.abs() <= 32.0
    and (held(mark) - total).abs() <= F64(ticks) * 1e-9
}

proof fn rubbing_adds_up(place: Room, marks: [Mark], from: Int, to: Int) {
  require is_plain_run(marks, from, to), to <= 2400
  require marks[from].charge == 0 and marks[from].rubbed == 0.0
  require every i in 1..marks.size { gathers(place, marks[i - 1], marks[i]) }
  decreases to

  claim accounts_for(marks[to], net_rubbing(place, marks, from, to), to)

  if to > from {
    rubbing_adds_up(place, marks, from, to - 1)
    one_tick_adds_up(place, marks[to - 1], marks[to], net_rubbing(place, marks, from, to - 1), to)
  }
}

proof fn one_tick_adds_up(place: Room, before: Mark, after: Mark, total: F64, ticks: Int) {
  require gathers(place, before, after), is_plain_tick(before, after)
  require accounts_for(before, total, ticks - 1), ticks <= 2400

  claim accounts_for(after, total + rubbing(place, before, after), ticks)

  prove after.at.distance_to(before.at) >= 0.0
  prove after.rubbed.abs() <= 32.0
  prove (held(after) - held(before) - rubbing(place, before, after)).abs() <= 1e-11
}
