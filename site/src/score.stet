// The open score, in which one tune's melody is written.
import icons { Icon }
import ./circuits { Circuit }
import ./melody { Variation }
import ./scribe
import ./staff { Staff }
import ./tint { TintedSection }

pub view Score(circuit: Circuit) {
  <TintedSection beats={circuit.beats()} id="score" class="score" tabindex="-1" aria-label="Score">
    <header id="score-top">
      <h2>"A tune of {circuit.beats()} beats"</h2>
      <Variations/>
      <button
        class="icon ghost small"
        aria-label="Close the score"
        on.click={scribe.close_by_button(event.click_count == 0)}
      >
        <Icon name={icons.x}/>
      </button>
    </header>
    <LineForm/>
    <div class="remarks" class.refused={not scribe.refusal.is_empty()}>
      <p id="notation">
        "Type cdefgab for low notes, CDEFGAB for high, C' for top C, and a dot for a rest."
      </p>
      <p id="refusal" role="alert">{scribe.refusal}</p>
    </div>
    <Staff circuit={circuit}/>
  </TintedSection>
}

view Variations() {
  <div class="variations" role="group" aria-label="Change the whole tune">
    for variation in Variation.all {
      <button class="small" data-tip={variation.tip} on.click={scribe.vary(variation)}>
        {variation.label}
      </button>
    }
  </div>
}

// A phone mustn't correct what's typed, as by curling top C's mark.
view LineForm() {
  <form on.submit={scribe.write_line()}>
    <input
      class="notes"
      aria-label="Line"
      aria-describedby="notation refusal"
      autocapitalize="off"
      autocomplete="off"
      autocorrect="off"
      spellcheck="false"
      value={scribe.line}
      on.input={scribe.type_line(value)}
      on.keydown.escape={scribe.set_draft(none)}
    />
    <button>"Write"</button>
    <label>
      <input type="checkbox" checked={scribe.repeats} on.change={scribe.set_repeats(checked)}/>
      "Repeat to fill"
    </label>
  </form>
}
