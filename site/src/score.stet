// The open score, in which one tune's melody is written.
import icons { Icon }
import ./circuits { Circuit }
import ./scribe
import ./shapes { hue, is_pale }
import ./staff { Staff }

pub view Score(circuit: Circuit) {
  <section
    id="score"
    class="tinted"
    class.pale={is_pale(circuit.beats())}
    style.--hue={hue(circuit.beats())}
    tabindex="-1"
    aria-label="Score"
  >
    <header>
      <h2>"A tune of {circuit.beats()} beats"</h2>
      <button class="icon ghost small" aria-label="Close the score" on.click={scribe.close()}>
        <Icon name={icons.x}/>
      </button>
    </header>
    <Staff circuit={circuit}/>
  </section>
}
