// What the room asks for, and how the slide went.
import icons { Icon }
import ./game
import ./rules/goal { goals_of }
import ./rules/level { Building, Level }
import ./rules/verdict { Star, Verdict }

pub view Brief() {
  (eyebrow, title, lesson) = match game.venue {
    :level(level) => (
      "Room {Int(level) + 1} of {Level.all.size}",
      level.blueprint().title,
      level.blueprint().lesson,
    )
    :visit(..) => (
      "From a link",
      "A Friend's Room",
      "Wool gives plus, nylon gives minus, and like repels like. Sparks jump to metal, or to cats.",
    )
    :playroom(_) => (
      "Build your own",
      "The Playroom",
      "Drag things about, and watch the whole trail bend. To aim, pull back from bare floor.",
    )
  }

  <hgroup class="brief">
    <p class="eyebrow">{eyebrow}</p>
    <h2>{title}</h2>
    <p>{lesson}</p>
  </hgroup>
}

pub view Goals() {
  <ul class="goals" aria-label="Goals">
    for wanted in goals_of(game.place) {
      standing = wanted.standing(game.place, game.seen, game.phase == :finished)
      <li data-standing={standing.name}>
        match standing {
          :open => <Icon name={icons.circle}/>
          :met => <Icon name={icons.circle_check}/>
          :missed => <Icon name={icons.circle_x}/>
        }
        {wanted.label}
        if standing != :open { <span class="sr-only">"({standing.name})"</span> }
      </li>
    }
  </ul>
}

table name_of(star: Star) -> Str {
  :delivery => "Deliver it"
  :neatness => "Stop on the moon"
  :sock     => "Bring the sock"
}

pub view Stars(level: Level) {
  <ul class="stars" aria-label="Stars">
    for star in Star.all {
      is_won = game.progress.has(level, star)
      <li class.won={is_won}>
        <Icon name={icons.star}/>
        {name_of(star)}
        if is_won { <span class="sr-only">"(won)"</span> }
      </li>
    }
  </ul>
}

table words_for(outcome: Verdict) -> (Str, Str) {
  :delivered       => ("Delivered!", "Warm toes at last.")
  :cat_zapped      => ("You zapped the cat!", "Keep further off, or lose the charge first.")
  :cat_bumped      => ("You bumped the cat!", "Even an empty slipper has to go round.")
  :never_stopped   => ("It never stopped.", "Try less charge, or keep further from the balloons.")
  :off_the_mat     => ("Not on the mat.", "The trail stays, to help with your next shove.")
  :doorknob_missed => ("Mind the doorknob!", "It needs a spark on the way to the mat.")
}

table forecast_of(outcome: Verdict) -> Str {
  :delivered       => "This shove would deliver the slipper."
  :cat_zapped      => "This shove would zap the cat."
  :cat_bumped      => "This shove would bump the cat."
  :never_stopped   => "This shove would never stop."
  :off_the_mat     => "This shove would miss the mat."
  :doorknob_missed => "This shove would miss the doorknob."
}

table Prompt      | words: Str {
  shove           | "This one works. Press Shove."
  find_strength   | "This direction works. Find the strength, or take another hint."
  find_shove      | "The pieces work here. Find the shove, or take another hint."
  aim_with_pins   | "To aim, press anywhere but on a loose piece, pull back, and let go."
  aim_with_pieces | "To aim, press anywhere but on a piece, pull back, and let go."
  aim             | "Press anywhere in the room, pull back like a catapult, and let go."
}

fn prompt() -> Prompt {
  match game.hinted?.followed(game.basket, game.aim) {
    some(:strength) => :shove
    some(:direction) => :find_strength
    some(:pieces) => :find_shove
    none if game.basket.pins().has(true) => :aim_with_pins
    none if game.has_basket => :aim_with_pieces
    none => :aim
  }
}

table ending_of(building: Building) -> (Str, Str) {
  :house   => ("Good night!", "Every bed has its slipper.")
  :cottage => ("Home, sweet home!", "The cottage is fast asleep.")
}

// The words that take the place of "Delivered!" once a whole building is done.
fn ending() -> (Str, Str)? {
  if game.outcome != :delivered { return none }
  played = game.level else return none
  if played.is_last_in_building() and game.progress.is_complete(played.building) {
    return ending_of(played.building)
  }

  if game.has_completed_cottage { ending_of(:cottage) } else { none }
}

pub view Outcome(on.next) {
  <div class="outcome steady" data-verdict={game.outcome?.name}>
    <div class="said">
      <p role="status">
        if game.outcome is some(outcome) {
          (headline, advice) = ending() else words_for(outcome)
          <strong>{headline}</strong>
          " {advice}"
        } else if game.phase != :aiming {
          "Sliding…"
        } else if game.is_building {
          {forecast_of(game.forecast)}
        } else {
          {prompt().words}
        }
      </p>
      if game.outcome == :delivered and not game.is_building {
        <button class="next" on.click={on.next()}>
          if game.next_level is none { "All rooms" } else { "Next room" }
        </button>
      }
    </div>
    // Unseen copies of all that may be said here keep the box one size, so that no words move the
    // room. See `.steady` in layout.css.
    for it in Prompt.all { <span data-spare={it.words}></span> }
    for it in Verdict.all {
      <span data-spare={forecast_of(it)}></span>
      <SpareVerdict words={words_for(it)} has_button={it == :delivered}/>
    }
    if game.level is some(level) {
      <SpareVerdict words={ending_of(level.building)} has_button={true}/>
    }
  </div>
}

// Takes up the space that a verdict would, with its headline and any button, and shows nothing.
view SpareVerdict(words: (Str, Str), has_button: Bool) {
  <span class.beside-next={has_button} data-headline={words.0} data-spare={words.1}></span>
}
