// The slipper's charge, and a slider that winds a finished slide back and forth.
import ./game
import ./rules/charge { most_charge, signed }

pub view Meter() {
  live carried = game.now.charge

  <div class="readout">
    <div class="meter" class.plus={@carried > 0} class.minus={@carried < 0}>
      <span>"Charge"</span>
      <b id="charge">{signed(@carried)}</b>
      <div class="cells" aria-hidden="true">
        for unit in -most_charge..=most_charge {
          <i class.zero={unit == 0} class.lit={0 < unit <= @carried or @carried <= unit < 0}></i>
        }
      </div>
    </div>
    <label class="replay">
      <span>"Replay"</span>
      <input
        type="range"
        min="0"
        max={max(game.marks.size - 1, 1)}
        value={if game.phase == :aiming { 0 } else { game.playhead }}
        disabled={game.phase != :finished}
        on.input={game.wind_to(value)}
      />
    </label>
  </div>
}
