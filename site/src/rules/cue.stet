// What there is to hear in a slide.
import ./charge { Charge }
import ./room { Room }
import ./slide { Mark }
import ./verdict { bumps_cat, zaps }

// A slipper that's resting against something nudges it every tick, and that makes no noise.
const quietest_bump = 40.0

pub type Cue = swish | gain(Charge) | zap(Charge) | thud(speed: F64) | meow | cling | chime | sigh

// The cues for going from the first of these marks to the last.
pub fn cues_in(place: Room, marks: [Mark]) -> List<Cue> {
  var cues = List<Cue>()
  for i in 1..marks.size {
    (before, mark) = (marks[i - 1], marks[i])
    if mark.gathered() != before.charge { cues.push(:gain(mark.gathered())) }
    if mark.spark is some(spark) { cues.push(:zap(spark.charge)) }
    if mark.bump is some(bump) and bump.speed >= quietest_bump { cues.push(:thud(bump.speed)) }
    if mark.has_sock and not before.has_sock { cues.push(:cling) }
    if zaps(place, mark, :cat) or (bumps_cat(place, mark) and not bumps_cat(place, before)) {
      cues.push(:meow)
    }
  }

  cues
}
