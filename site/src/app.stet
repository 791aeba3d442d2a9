// A game about a slipper, some static and a cat.
import icons { Icon }
import ./brief { Brief, Goals, Outcome }
import ./controls { Controls }
import ./keys
import ./meter { Meter }
import ./stage { Stage }

view Page() {
  <div class="house dark" on.keydown={keys.press(event)}>
    <header>
      <h1><Icon name={icons.zap}/>"Mind the Doorknob"</h1>
    </header>
    <main>
      <div class="board">
        <Stage/>
        <Meter/>
      </div>
      <aside>
        <Brief/>
        <Goals/>
        <Outcome/>
        <Controls/>
      </aside>
    </main>
  </div>
}
