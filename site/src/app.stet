// A game about a slipper, some static and a cat.
import icons { Icon }
import site
import widgets/toasts
import widgets/tooltips
import ./basket_bar { BasketBar }
import ./brief { Brief, Goals, Outcome, Stars }
import ./controls { Controls }
import ./floor_plan { FloorPlan }
import ./game
import ./help { Help }
import ./keys
import ./meter { Meter }
import ./notice
import ./playroom
import ./rules/level { Level }
import ./rules/verdict { Star }
import ./sound
import ./stage { Stage }
import ./tray { Tray }

const config = site.Config { base: "./" }

// Toasts would pile up and outstay their reason, if they didn't go through notice.stet.
claim never uses toasts.show
claim never uses toasts.show_with_button except [notice.show]

// A phone that's held sideways, or any window as low as one. This has to match layout.css.
const short_window = "(max-height: 32rem)"

var shows_plan = false
var shows_help = false

action go_to(level: Level) {
  restart if running

  game.enter(:level(level))
  @shows_plan = false

  // The room takes the focus once the dialog has gone, so that Space shoves.
  await next_draw()
  Window.focus("room")

  // In a short window, Next room can be pressed far below the new room's basket.
  if Window.matches_media(short_window) { Window.scroll("html", 0, 0) }
}

fn go_on() {
  if game.next_level is some(level) { go_to(level) } else { @shows_plan = true }
}

fn toggle_playroom() {
  if game.is_building { go_to(game.progress.last_level) } else { playroom.open() }
}

view Page() {
  <div class="house dark" on.mount={keys.watch_clicks()} on.keydown={keys.press(event)}>
    <header>
      <h1><Icon name={icons.zap}/>"Mind the Doorknob"</h1>
      <button aria-label="Playroom" aria-pressed={game.is_building} on.click={toggle_playroom()}>
        <Icon name={icons.blocks}/>
        <span class="wide-only">"Playroom"</span>
      </button>
      <button aria-label="Rooms" on.click={@shows_plan = true}>
        <Icon name={icons.house}/>
        <span class="wide-only">"Rooms"</span>
        <span class="tally wide-only">
          "★ {game.progress.total()}/{Level.all.size * Star.all.size}"
        </span>
      </button>
      <button
        class="icon"
        aria-label="Mute"
        aria-pressed={sound.is_muted}
        on.click={sound.toggle()}
      >
        <Icon name={if sound.is_muted { icons.volume_x } else { icons.volume_2 }}/>
      </button>
      <button class="icon" aria-label="How to play" on.click={@shows_help = true}>
        <Icon name={icons.circle_question_mark}/>
      </button>
    </header>
    <main>
      <div class="board">
        <Stage/>
        <Meter/>
      </div>
      <aside>
        <Brief/>
        if game.has_basket { <BasketBar/> }
        if game.is_building { <Tray/> } else { <Goals/> }
        if game.level is some(level) { <Stars level={level}/> }
        <Outcome on.next={go_on()}/>
        <Controls/>
      </aside>
    </main>
    <tooltips.Tooltips/>
    <toasts.ToastList/>
    if @shows_help { <Help on.close={@shows_help = false}/> }
    if @shows_plan {
      <FloorPlan on.choose={go_to(value)} on.close={@shows_plan = false}/>
    }
  </div>
}
