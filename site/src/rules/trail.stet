// What the page reads from a trail in order to draw it.
import ./charge { Charge }
import ./slide { Mark }
import ./vector { Vector }

// The marks `from..to`, over which the charge didn't change.
pub data Stretch { from: Size, to: Size, charge: Charge }

// Cuts a trail wherever its charge changes. Each stretch is painted for one charge.
pub fn stretches(marks: [Mark]) -> List<Stretch> {
  claim covers(result, marks, marks.size)

  var found = List<Stretch>()
  for index, mark in marks {
    if not found.is_empty() and found[found.size - 1].charge == mark.charge {
      found[found.size - 1].to = index + 1
    } else {
      found.push(Stretch { from: index, to: index + 1, charge: mark.charge })
    }
  }

  found
}

// The stretches run end to end over the first `count` marks, and each has its marks' charge.
// No two in a row have the same.
spec fn covers(parts: [Stretch], marks: [Mark], count: Int) -> Bool {
  (if parts.is_empty() {
    count == 0
  } else {
    parts[0].from == 0 and parts[parts.size - 1].to == count
  })
    and (every i in 1..parts.size {
      parts[i].from == parts[i - 1].to and parts[i].charge != parts[i - 1].charge
    })
    and every part in parts {
      part.from < part.to <= marks.size
        and every i in part.from..part.to { marks[i].charge == part.charge }
    }
}

// The way that the toe points at the last mark, or none if the slipper has hardly moved. Looking a
// little way back makes it swing round after a bounce, and not snap.
pub fn heading(marks: [Mark]) -> Vector? {
  here = (try marks.last()).at
  here - (try marks.last_where(mark => mark.at.distance_to(here) > 24.0)).at
}

// The start of a trail, up to where it has gone `length`.
pub fn opening(marks: [Mark], length: F64) -> [Mark] {
  var gone = 0.0
  for i in 1..marks.size {
    gone += marks[i].at.distance_to(marks[i - 1].at)
    if gone > length { return marks[..i] }
  }

  marks
}
