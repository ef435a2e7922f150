// The score's grid, with a row for each note and a column for each beat.
import icons { Icon }
import ./chime { Chime, Pitch, highest_pitch }
import ./circuits { Circuit }
import ./figures { ChimeFigure }
import ./scribe
import ./studio

pub view Staff(circuit: Circuit) {
  live crowds = circuit.panels.map(side => studio.visitors.count(visitor => visitor == side))

  <div id="staff">
    <table role="grid" aria-label="Notes and beats" style.--beats={circuit.beats()}>
      <colgroup>
        <col class="names"/>
        for beat, visitors in @crowds key beat { <col class.walked={visitors > 0}/> }
      </colgroup>
      <thead>
        <tr>
          <th scope="col"><span class="sr-only">"Note"</span></th>
          for beat, visitors in @crowds key beat { <BeatHeading beat={beat} visitors={visitors}/> }
        </tr>
      </thead>
      <tbody>
        for row in 0..=highest_pitch { <Row pitch={highest_pitch - row}/> }
      </tbody>
    </table>
  </div>
}

view BeatHeading(beat: Int, visitors: Int) {
  <th
    scope="col"
    class="beat"
    aria-label={
      if visitors == 0 {
        "Beat {beat + 1}"
      } else {
        "Beat {beat + 1}, with {visitors.with_noun("visitor", "visitors")}"
      }
    }
  >
    <span class="crowd">
      if visitors > 0 { <Icon name={icons.user}/> }
      if visitors > 1 { "{visitors}" }
    </span>
    <span class="count">{beat + 1}</span>
  </th>
}

view Row(pitch: Pitch) {
  <tr class.tonic={pitch % 7 == 0}>
    <th scope="row">{studio.mode.note_name(pitch)}</th>
    for beat, hanging in scribe.melody key beat {
      <Cell
        beat={beat}
        pitch={pitch}
        hanging={if hanging?.pitch == pitch { hanging } else { none }}
      />
    }
  </tr>
}

view Cell(beat: Int, pitch: Pitch, hanging: Chime?) {
  <td id="cell-{beat}-{pitch}">
    if hanging is some(chime) {
      <svg viewBox="-18 -18 36 36" role="img" aria-label={chime.material.label}>
        <ChimeFigure chime={chime} mode={studio.mode}/>
      </svg>
    }
  </td>
}
