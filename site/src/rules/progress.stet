// What the player has won, which the browser keeps between visits.
import json { Json }
import ./level { Building, Level }
import ./verdict { Star }

pub data Award { level: Level, star: Star }
pub data Progress { awards: List<Award> = [], last_level: Level = :landing }
Progress is Json

pub fn Progress.has(self, level: Level, star: Star) -> Bool { @awards.has(Award { level, star }) }

// A room's stars may be won on different tries, and a worse try takes none away.
pub fn Progress.record(edit self, level: Level, stars: [Star]) {
  claim every any_level: Level {
    every star: Star {
      @has(any_level, star)
        == (old @has(any_level, star) or (any_level == level and stars.has(star)))
    }
  }

  @awards.extend(stars.filter(star => not @has(level, star)).map(star => Award { level, star }))
}

pub fn Progress.stars_in(self, level: Level) -> Int { Star.all.count(star => @has(level, star)) }
pub fn Progress.total(self) -> Int { Level.all.sum(level => @stars_in(level)) }

pub fn Progress.is_complete(self, building: Building) -> Bool {
  building.levels().all(level => @has(level, :delivery))
}

test "a star that's won twice counts once" {
  var progress = Progress {}
  progress.record(:den, [:delivery, :sock])
  progress.record(:den, [:delivery])
  progress.record(:hall, [:delivery])
  expect progress.stars_in(:den) == 2 and progress.total() == 3 and progress.awards.size == 3
}
