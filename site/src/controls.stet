// Aiming and shoving without the pointer on the room, for fine changes.
import icons { Icon }
import ./game
import ./rules/shove { Shove }
import ./sharing { ShareButton }

pub view Controls() {
  <section class="controls" aria-label="The shove">
    <Dial
      name="Direction"
      amount={game.aim.bearing}
      unit="°"
      least={0}
      most={359}
      on.set={game.take_aim(Shove { ..game.aim, bearing: value })}
      on.nudge={game.nudge(value, 0)}
    />
    <Dial
      name="Strength"
      amount={game.aim.strength}
      unit=""
      least={1}
      most={100}
      on.set={game.take_aim(Shove { ..game.aim, strength: value })}
      on.nudge={game.nudge(0, value)}
    />
    <div class="buttons">
      if game.is_building { <ShareButton/> }
      if game.hint is not none {
        <button on.click={game.take_hint()}><Icon name={icons.lightbulb}/>"Hint"</button>
      }
      <button class="primary" aria-disabled={game.phase == :sliding} on.click={game.shove()}>
        "Shove"
      </button>
    </div>
  </section>
}

view Dial(name: Str, amount: Int, unit: Str, least: Int, most: Int, on.set: Int, on.nudge: i32) {
  <div class="dial">
    <p>"{name} " <b>"{amount}{unit}"</b></p>
    <button class="icon" aria-label="{name} down" on.click={on.nudge(-1)}>
      <Icon name={icons.chevron_left}/>
    </button>
    <input
      type="range"
      aria-label={name}
      min={least}
      max={most}
      value={amount}
      on.input={on.set(value)}
    />
    <button class="icon" aria-label="{name} up" on.click={on.nudge(1)}>
      <Icon name={icons.chevron_right}/>
    </button>
  </div>
}
