// The controls that go along the top of the page.
import icons { Icon }
import widgets/menus
import ./commands
import ./help { HelpDialog }
import ./player
import ./presets { Preset }
import ./saving
import ./sharing { ShareDialog }
import ./song { fastest_tempo, slowest_tempo }
import ./studio
import ./words { summary }

pub view Transport() {
  <div class="group">
    <button class="primary play pinned" on.click={player.play_or_pause()}>
      if player.is_playing {
        <Icon name={icons.pause}/>"Pause"
      } else {
        <Icon name={icons.play}/>"Play"
      }
    </button>
    <IconButton class="pinned" label="Play one beat" on.click={player.play_one_beat()}>
      <Icon name={icons.step_forward}/>
    </IconButton>
    <div class="tempo">
      <small>"{studio.song.tempo} beats a minute"</small>
      <input
        type="range"
        aria-label="Tempo"
        min={slowest_tempo}
        max={fastest_tempo}
        step="10"
        value={studio.song.tempo}
        on.input={studio.set_tempo(value)}
      />
    </div>
  </div>
}

pub view SongControls() {
  var is_sharing = false
  var shows_help = false

  <div class="group">
    <menus.Menu>
      view label() { "Mazes"<Icon name={icons.chevron_down}/> }
      for preset in Preset.all {
        <menus.MenuItem on.click={commands.open(preset.song(), :menu)}>
          {preset.title}
        </menus.MenuItem>
      }
      if not saving.earlier_songs.is_empty() { <EarlierMazes/> }
    </menus.Menu>
    <IconButton
      class="pinned"
      label="Undo"
      disabled={not studio.can_undo}
      on.click={commands.undo()}
    >
      <Icon name={icons.undo_2}/>
    </IconButton>
    <IconButton
      class="pinned"
      label="Redo"
      disabled={not studio.can_redo}
      on.click={commands.redo()}
    >
      <Icon name={icons.redo_2}/>
    </IconButton>
    <IconButton label="Share" on.click={@is_sharing = true}>
      <Icon name={icons.share_2}/>
    </IconButton>
    <IconButton label="Help" on.click={@shows_help = true}>
      <Icon name={icons.circle_question_mark}/>
    </IconButton>
  </div>
  if @shows_help { <HelpDialog on.close={@shows_help = false}/> }
  if @is_sharing { <ShareDialog on.close={@is_sharing = false}/> }
}

view EarlierMazes() {
  <menus.Submenu>
    view label() { "Your earlier mazes" }
    for i, song in saving.earlier_songs key i {
      <menus.MenuItem on.click={commands.open(song, :menu)}>{summary(song)}</menus.MenuItem>
    }
  </menus.Submenu>
}

view IconButton(label: Str, children: view(), ...button) {
  <button class="icon" aria-label={label} data-tip={label} ...>children()</button>
}
