// The score's grid, with a row for each note and a column for each beat.
import icons { Icon }
import ./chime { Chime, Pitch, highest_pitch }
import ./circuits { Circuit }
import ./figures { ChimeFigure }
import ./scribe
import ./studio

// How many beats Page Up and Page Down move by.
const page_beats = 8

// Whether it was the wheel that last scrolled the grid. Keys can also scroll a cell under a pointer
// that's at rest, and then it's their own column that stays lit.
var is_wheeling = false

pub view Staff(circuit: Circuit) {
  // Tab stops at just one cell, which is the one that was last used, unless the tune has shrunk.
  var last_beat = 0
  var cursor_pitch: Pitch = 7
  live cursor_beat = min(@last_beat, circuit.beats() - 1)

  live crowds = circuit.panels.map(side => studio.visitors.count(visitor => visitor == side))

  fn enter(beat: Int, pitch: Pitch) {
    (@last_beat, @cursor_pitch) = (beat, pitch)
    @is_wheeling = false
    scribe.point_at(beat)
  }

  fn steer(event: KeyEvent) {
    if event.ctrl or event.meta or event.alt { return }
    (across, up) = match event.key {
      "ArrowLeft" => (-1, 0)
      "ArrowRight" => (1, 0)
      "ArrowUp" => (0, 1)
      "ArrowDown" => (0, -1)
      "PageUp" => (-page_beats, 0)
      "PageDown" => (page_beats, 0)
      "Home" => (-circuit.beats(), 0)
      "End" => (circuit.beats(), 0)
      else => return
    }

    event.prevent_default()
    beat = (@cursor_beat + across).clamp(0, circuit.beats() - 1)
    pitch = (@cursor_pitch + up).clamp(0, highest_pitch)
    enter(beat, pitch)
    Window.focus("cell-{beat}-{pitch}")
    Window.scroll_into_view("cell-{beat}-{pitch}")
  }

  // A finger leaves whenever it lifts, and its panel should stay lit to be looked for.
  <div
    id="staff"
    on.keydown={steer(event)}
    on.wheel={@is_wheeling = true}
    on.pointerleave={if not event.touch { scribe.point_at(none) }}
    on.focusout={scribe.point_at(none)}
  >
    <table role="grid" aria-label="Notes and beats" style.--beats={circuit.beats()}>
      <colgroup>
        <col class="names"/>
        for beat, visitors in @crowds key beat {
          <col class.walked={visitors > 0} class.pointed={scribe.pointed == beat}/>
        }
      </colgroup>
      <thead>
        <tr>
          <th scope="col"><span class="sr-only">"Note"</span></th>
          for beat, visitors in @crowds key beat { <BeatHeading beat={beat} visitors={visitors}/> }
        </tr>
      </thead>
      <tbody>
        for row in 0..=highest_pitch {
          pitch = highest_pitch - row
          <Row
            pitch={pitch}
            cursor_beat={if pitch == @cursor_pitch { some(@cursor_beat) } else { none }}
            on.enter={enter(value, pitch)}
          />
        }
      </tbody>
    </table>
  </div>
}

view BeatHeading(beat: Int, visitors: Int) {
  // It can take the focus, or else a phone would give a tap on it to the nearest cell.
  <th
    scope="col"
    class="beat"
    tabindex="-1"
    on.focus={scribe.point_at(beat)}
    on.pointerenter={scribe.point_at(beat)}
    aria-label={
      if visitors == 0 {
        "Beat {beat + 1}"
      } else {
        "Beat {beat + 1}, with {visitors.with_noun("visitor", "visitors")}"
      }
    }
  >
    <span class="crowd">
      if visitors > 0 { <Icon name={icons.user}/> }
      if visitors > 1 { "{visitors}" }
    </span>
    <span class="count">{beat + 1}</span>
  </th>
}

view Row(pitch: Pitch, cursor_beat: Int?, on.enter: Int) {
  <tr class.tonic={pitch % 7 == 0}>
    <th scope="row">{studio.mode.note_name(pitch)}</th>
    for beat, hanging in scribe.melody key beat {
      <Cell
        beat={beat}
        pitch={pitch}
        hanging={if hanging?.pitch == pitch { hanging } else { none }}
        has_cursor={cursor_beat == beat}
        on.enter={on.enter(beat)}
      />
    }
  </tr>
}

view Cell(beat: Int, pitch: Pitch, hanging: Chime?, has_cursor: Bool, on.enter) {
  live material = if hanging is some(chime) { ", {chime.material.name}" } else { "" }

  <td
    on.pointermove={scribe.point_at(beat)}
    on.pointerenter={if @is_wheeling { scribe.point_at(beat) }}
  >
    <button
      id="cell-{beat}-{pitch}"
      class="plain"
      tabindex={if has_cursor { 0 } else { -1 }}
      aria-label="Beat {beat + 1}, {studio.mode.note_name(pitch)}{@material}"
      aria-pressed={hanging is not none}
      on.focus={on.enter()}
      on.click={
        on.enter()
        scribe.toggle(beat, pitch)
      }
    >
      if hanging is some(chime) {
        <svg viewBox="-18 -18 36 36" aria-hidden="true">
          <ChimeFigure chime={chime} mode={studio.mode}/>
        </svg>
      }
    </button>
  </td>
}
