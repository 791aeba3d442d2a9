// Whether a slide did what its room asked.
import ./room { Room, gap }
import ./slide { Mark, Trail, has_stopped, is_at_rest }
import ./thing { Kind, Thing }

// The cat feels a slipper that comes this close.
const whiskers = 1.0

// A neat delivery stops this close to the middle of the mat.
pub const neat_radius = 20.0

pub type Verdict =
  | delivered
  | cat_zapped
  | cat_bumped
  | never_stopped
  | off_the_mat
  | doorknob_missed

pub type Star = delivery | neatness | sock

pub fn zaps(place: Room, mark: Mark, kind: Kind) -> Bool {
  spark = mark.spark else return false
  place.things.get(spark.target)?.kind == kind
}

pub fn touches(the_cat: Thing, mark: Mark) -> Bool { gap(the_cat, mark.at) < whiskers }

pub fn bumps_cat(place: Room, mark: Mark) -> Bool {
  place.things.any(thing => thing.kind == :cat and touches(thing, mark))
}

pub fn verdict_on(place: Room, trail: Trail) -> Verdict {
  spec is_cat_spared = every mark in trail {
    every index, thing in place.things {
      if thing.kind == :cat {
        mark.spark?.target != index and not (gap(thing, mark.at) < 1.0)
      }
    }
  }

  spec is_doorknob_zapped = any mark in trail {
    any index, thing in place.things { thing.kind == :doorknob and mark.spark?.target == index }
  }

  claim (result == :delivered)
    == (is_at_rest(trail, trail.size - 1)
      and place.is_on_mat(trail[trail.size - 1].at)
      and is_cat_spared
      and (is_doorknob_zapped or not place.needs_doorknob))

  // Only what befell a cat comes before this reason.
  claim (result == :never_stopped) == (is_cat_spared and not is_at_rest(trail, trail.size - 1))

  if trail.any(mark => zaps(place, mark, :cat)) { return :cat_zapped }
  if trail.any(mark => bumps_cat(place, mark)) { return :cat_bumped }
  if not has_stopped(trail) { return :never_stopped }
  if not place.is_on_mat(trail[trail.size - 1].at) { return :off_the_mat }
  if place.needs_doorknob and not trail.any(mark => zaps(place, mark, :doorknob)) {
    return :doorknob_missed
  }

  :delivered
}

pub fn stars_for(place: Room, trail: Trail) -> List<Star> {
  claim result.is_empty() == (verdict_on(place, trail) != :delivered)
  claim if verdict_on(place, trail) == :delivered {
    last = trail[trail.size - 1]
    result.has(:delivery)
      and result.has(:neatness) == (last.at.distance_to(place.mat()) <= 20.0)
      and result.has(:sock) == last.has_sock
  }

  if verdict_on(place, trail) != :delivered { return [] }
  end = trail[trail.size - 1]
  var stars: List<Star> = [:delivery]
  if end.at.distance_to(place.mat()) <= neat_radius { stars.push(:neatness) }
  if end.has_sock { stars.push(:sock) }
  stars
}
