// What the room asks for, and how the slide went.
import icons { Icon }
import ./game
import ./rules/goal { goals_of }
import ./rules/house { Level, lesson_of }
import ./rules/verdict { Verdict }

pub view Brief() {
  <hgroup class="brief">
    <p class="eyebrow">"Room {Int(game.level) + 1} of {Level.all.size}"</p>
    <h2>{game.level.title}</h2>
    <p>{lesson_of(game.level)}</p>
  </hgroup>
}

pub view Goals() {
  <ul class="goals" aria-label="Goals">
    for aim in goals_of(game.place) {
      standing = aim.standing(game.place, game.seen, game.phase == :finished)
      <li data-standing={standing.name}>
        match standing {
          :open => <Icon name={icons.circle}/>
          :met => <Icon name={icons.circle_check}/>
          :missed => <Icon name={icons.circle_x}/>
        }
        {aim.label}
        if standing != :open { <span class="sr-only">"({standing.name})"</span> }
      </li>
    }
  </ul>
}

table words_for(outcome: Verdict) -> (Str, Str) {
  :delivered       => ("Delivered!", "Warm toes in the morning.")
  :cat_zapped      => ("You zapped the cat!", "Keep further off, or lose the charge first.")
  :cat_bumped      => ("You bumped the cat!", "Even an empty slipper has to go round.")
  :off_the_mat     => ("Not on the mat.", "The trail stays, to help with your next shove.")
  :doorknob_missed => ("Mind the doorknob!", "It needs a spark on the way to the mat.")
}

pub view Outcome() {
  <div class="outcome" role="status" data-verdict={game.outcome?.name}>
    if game.outcome is some(outcome) {
      (headline, advice) = words_for(outcome)
      <p><strong>{headline}</strong>" {advice}"</p>
    } else if game.phase == :aiming {
      <p>"Press anywhere in the room, pull back like a catapult, and let go."</p>
    }
  </div>
}
