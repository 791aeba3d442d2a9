import ./controls { Controls }
import ./meter { Meter }
import ./stage { Stage }

view Page() {
  <main class="dark">
    <Stage/>
    <Meter/>
    <Controls/>
  </main>
}
