// Winds a finished walk back, so that its players can see what everyone was up to.
import icons { Icon }
import ../../share/braid { crossings_in_a_walk }

// `shown` is how many crossings are drawn.
pub view Replay(edit shown: Int) {
  action replay() {
    restart if running

    for made in 0..=crossings_in_a_walk {
      @shown = made
      await sleep(900ms)
    }
  }

  <div class="prompt">
    <label style.flex="1">
      "After {@shown} of {crossings_in_a_walk} crossings"
      <input
        type="range"
        aria-label="Crossings shown"
        min="0"
        max={crossings_in_a_walk}
        value={@shown}
        on.input={
          replay.stop()
          @shown = value
        }
      />
    </label>
    <button on.click={if replay.running { replay.stop() } else { replay() }}>
      <Icon name={if replay.running { icons.square } else { icons.play }}/>
      if replay.running { "Stop" } else { "Replay" }
    </button>
  </div>
}
