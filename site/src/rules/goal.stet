// A room's goals one by one, for ticking off as a slide goes on.
import ./room { Room }
import ./slide { Mark, Trail, has_stopped, is_at_rest }
import ./verdict { bumps_cat, verdict_on, zaps }

pub table Goal | label: Str {
  mat          | "Stop on the bedside mat"
  doorknob     | "Zap the doorknob"
  cat          | "Spare the cat"
}

pub type Standing = open | met | missed

pub fn goals_of(place: Room) -> List<Goal> {
  if place.needs_doorknob { [:mat, :doorknob, :cat] } else { [:mat, :cat] }
}

// A doorknob is ticked off, and the cat crossed out, as soon as it happens. The rest has to wait.
pub fn Goal.standing(self, place: Room, so_far: [Mark], is_over: Bool) -> Standing {
  claim if not is_over {
    (result == :met) == (self == :doorknob and any mark in so_far { zaps(place, mark, :doorknob) })
  }

  claim if not is_over {
    (result == :missed)
      == (self == :cat and any mark in so_far { zaps(place, mark, :cat) or bumps_cat(place, mark) })
  }

  // However the cat fared, the mat is ticked off just for a slipper that has come to rest on it.
  claim if is_over and self == :mat {
    is_there = is_at_rest(so_far, so_far.size - 1) and place.is_on_mat(so_far[so_far.size - 1].at)
    result == if is_there { :met } else { :missed }
  }

  match self {
    :doorknob if so_far.any(mark => zaps(place, mark, :doorknob)) => :met
    :cat if so_far.any(mark => zaps(place, mark, :cat) or bumps_cat(place, mark)) => :missed
    _ if not is_over => :open
    :mat if has_stopped(so_far) and place.is_on_mat(so_far[so_far.size - 1].at) => :met
    :mat | :doorknob => :missed
    :cat => :met
  }
}

pub proof fn the_ticks_agree_with_the_verdict(place: Room, trail: Trail) {
  claim (verdict_on(place, trail) == :delivered)
    == goals_of(place).all(goal => { goal.standing(place, trail, true) == :met })
}
