// The controls that go along the top of the page.
import icons { Icon }
import ./player
import ./song { fastest_tempo, slowest_tempo }
import ./studio

pub view Transport() {
  <div class="group">
    <button class="primary play" on.click={player.play_or_pause()}>
      if player.is_playing {
        <Icon name={icons.pause}/>"Pause"
      } else {
        <Icon name={icons.play}/>"Play"
      }
    </button>
    <button
      class="icon"
      aria-label="Play one beat"
      data-tip="Play one beat"
      on.click={player.play_one_beat()}
    >
      <Icon name={icons.step_forward}/>
    </button>
    <div class="tempo">
      <small>"{studio.song.tempo} beats a minute"</small>
      <input
        type="range"
        aria-label="Tempo"
        min={slowest_tempo}
        max={fastest_tempo}
        step="10"
        value={studio.song.tempo}
        on.input={studio.set_tempo(value)}
      />
    </div>
  </div>
}
