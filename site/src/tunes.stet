// The list of tunes, with each circuit unrolled into a line of music.
import icons { Icon }
import ./chime { highest_pitch }
import ./circuits { Circuit, repeat_length }
import ./preview
import ./scribe
import ./studio
import ./tint { TintedItem }

// The circuit whose row is under the pointer, or has the focus. The maze lights it up.
pub var pointed: Circuit? = none

pub view Tunes() {
  live walked = studio.circuits.filter(circuit => circuit.has_any(studio.visitors))

  <section class="tunes" aria-label="Tunes">
    <header>
      <h2>{studio.circuits.size.with_noun("tune", "tunes")}</h2>
      if not @walked.is_empty() {
        <small class="muted">
          "The walk repeats every {repeat_length(@walked).with_commas()} beats"
        </small>
      }
    </header>
    if studio.circuits.is_empty() {
      <p class="muted">"Even one wall makes a tune, with a beat for each side."</p>
    }
    <ul tabindex="-1" on.pointerleave={@pointed = none} on.focusout={@pointed = none}>
      for circuit in studio.circuits key circuit.panels[0].number() {
        <Tune circuit={circuit}/>
      }
    </ul>
  </section>
}

view Tune(circuit: Circuit) {
  live walkers = studio.visitors.filter(side => circuit.panels.has(side))
  live beats = circuit.beats()

  <TintedItem
    beats={@beats}
    class="tune"
    class.silent={@walkers.is_empty()}
    class.going={preview.forecast.lost.has(circuit)}
    on.pointerenter={@pointed = circuit}
    on.focusin={@pointed = circuit}
  >
    <span class="length"><b>{@beats}</b>" beats"</span>
    <Thumbnail circuit={circuit}/>
    <button
      id="open-score-{circuit.panels[0].number()}"
      class="icon ghost small opener"
      aria-label="Open the score of the tune of {@beats} beats"
      aria-expanded={scribe.scored == circuit}
      data-tip="Open its score"
      on.click={scribe.open(circuit)}
    >
      <Icon name={icons.pencil}/>
    </button>
    <button
      class="icon ghost small"
      aria-label="Send a visitor home from the tune of {@beats} beats"
      data-tip="Send a visitor home"
      disabled={@walkers.is_empty()}
      on.click={if @walkers.last() is some(side) { studio.apply(:dismiss(side)) }}
    >
      <Icon name={icons.minus}/>
    </button>
    <span class="walkers">{@walkers.size}</span>
    <button
      class="icon ghost small"
      aria-label="Invite a visitor to the tune of {@beats} beats"
      data-tip="Invite a visitor"
      disabled={studio.song.piece.is_full()}
      on.click={studio.apply(:invite(circuit.roomiest_panel(@walkers)))}
    >
      <Icon name={icons.user_plus}/>
    </button>
  </TintedItem>
}

const thumbnail_width = 144.0

// Time runs to the right, and higher notes are higher up. Each bar is a visitor.
view Thumbnail(circuit: Circuit) {
  step = thumbnail_width / F64(circuit.beats())

  <svg class="thumbnail" viewBox="0 0 {thumbnail_width} 36" aria-hidden="true">
    for i, visitor in studio.visitors key i {
      at = circuit.panels.find(visitor) else continue
      <rect class="playhead" x={(F64(at) * step).to_fixed(1)} width={step} height="36"/>
    }
    for at, side in circuit.panels key at {
      chime = studio.maze.chime_on(side) else continue
      <circle
        class="note"
        cx={((F64(at) + 0.5) * step).to_fixed(1)}
        cy={4 + 2 * (highest_pitch - chime.pitch)}
        r={(step / 2.0).clamp(1.6, 3.0)}
      />
    }
  </svg>
}
