// Whether a slide did what its room asked.
import ./motion { glide, strikes, with_no_cats }
import ./room { Room, gap }
import ./shove { Shove }
import ./slide { Mark, Trail, has_stopped, is_at_rest, trail_of }
import ./thing { Kind }

// The cat feels a slipper that comes this close.
const whiskers = 1.0

// A neat delivery stops this close to the middle of the mat.
pub const neat_radius = 20.0

pub type Verdict =
  | delivered
  | cat_zapped
  | cat_bumped
  | never_stopped
  | off_the_mat
  | doorknob_missed

pub type Star = delivery | neatness | sock

pub fn zaps(place: Room, mark: Mark, kind: Kind) -> Bool {
  spark = mark.spark else return false
  place.things.get(spark.target)?.kind == kind
}

// `index` is a position in the room's things. A slipper that has bounced off that one may end the
// tick well clear of it, if it bounced off another too.
pub fn touches(place: Room, index: Size, mark: Mark) -> Bool {
  mark.bump?.struck.has(index) == true or gap(place.things[index], mark.at) < whiskers
}

pub fn bumps_cat(place: Room, mark: Mark) -> Bool {
  any index, thing in place.things { thing.kind == :cat and touches(place, index, mark) }
}

pub fn verdict_on(place: Room, trail: Trail) -> Verdict {
  spec is_cat_spared = every mark in trail {
    every index, thing in place.things {
      if thing.kind == :cat {
        mark.spark?.target != index
          and not strikes(mark.bump, index)
          and not (gap(thing, mark.at) < 1.0)
      }
    }
  }

  spec is_doorknob_zapped = any mark in trail {
    any index, thing in place.things { thing.kind == :doorknob and mark.spark?.target == index }
  }

  claim (result == :delivered)
    == (is_at_rest(trail, trail.size - 1)
      and place.is_on_mat(trail[trail.size - 1].at)
      and is_cat_spared
      and (is_doorknob_zapped or not place.needs_doorknob))

  // Only what befell a cat comes before this reason.
  claim (result == :never_stopped) == (is_cat_spared and not is_at_rest(trail, trail.size - 1))

  if trail.any(mark => zaps(place, mark, :cat)) { return :cat_zapped }
  if trail.any(mark => bumps_cat(place, mark)) { return :cat_bumped }
  if not has_stopped(trail) { return :never_stopped }
  if not place.is_on_mat(trail[trail.size - 1].at) { return :off_the_mat }
  if place.needs_doorknob and not trail.any(mark => zaps(place, mark, :doorknob)) {
    return :doorknob_missed
  }

  :delivered
}

// In a delivery, every tick ends just as it would if the slipper could pass through cats.
pub proof fn no_cat_turns_a_delivery(place: Room, shove: Shove, tick: Int) {
  spec trail = trail_of(place, shove)

  require verdict_on(place, trail) == :delivered, 1 <= tick < trail.size

  spec before = trail[tick - 1]
  claim identical(
    trail[tick].motion(),
    with_no_cats(place, glide(place, before.charge, before.motion())),
  )
}

pub fn stars_for(place: Room, trail: Trail) -> List<Star> {
  claim result.is_empty() == (verdict_on(place, trail) != :delivered)
  claim if verdict_on(place, trail) == :delivered {
    last = trail[trail.size - 1]
    result.has(:delivery)
      and result.has(:neatness) == (last.at.distance_to(place.mat()) <= 20.0)
      and result.has(:sock) == last.has_sock
  }

  if verdict_on(place, trail) != :delivered { return [] }
  end = trail[trail.size - 1]
  var stars: List<Star> = [:delivery]
  if end.at.distance_to(place.mat()) <= neat_radius { stars.push(:neatness) }
  if end.has_sock { stars.push(:sock) }
  stars
}
