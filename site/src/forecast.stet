// Works out what a change of walls does to the tunes, and puts that in words.
import ./circuits { Circuit, is_circuit, owners, trace_circuits }
import ./grid
import ./maze { Maze }

// `lost` has the circuits that the change ends, and `gained` has those that take their place.
pub data Forecast { lost: List<Circuit>, gained: List<Circuit> }

pub fn compare(before: Maze, after: Maze) -> Forecast {
  // It names only circuits that really end or begin.
  claim every circuit in result.lost {
    is_circuit(before, circuit.panels) and not is_circuit(after, circuit.panels)
  }

  claim every circuit in result.gained {
    is_circuit(after, circuit.panels) and not is_circuit(before, circuit.panels)
  }

  // Any circuit that it doesn't name is in both mazes, panel for panel.
  claim every circuit in trace_circuits(before) {
    result.lost.has(circuit) or is_circuit(after, circuit.panels)
  }

  claim every circuit in trace_circuits(after) {
    result.gained.has(circuit) or is_circuit(before, circuit.panels)
  }

  // It names none twice.
  claim every side: grid.Side {
    owners(result.lost, side) <= 1 and owners(result.gained, side) <= 1
  }

  Forecast {
    lost: trace_circuits(before).filter(circuit => not can_walk(after, circuit)),
    gained: trace_circuits(after).filter(circuit => not can_walk(before, circuit)),
  }
}

fn can_walk(maze: Maze, circuit: Circuit) -> Bool {
  panels = circuit.panels
  last = panels.last() else return false
  for i in 1..panels.size {
    if maze.next(panels[i - 1]) != panels[i] { return false }
  }

  maze.next(last) == panels[0] and panels.all(panel => maze.has(panel))
}

type Effect = starts | ends | splits | joins | reshapes

fn Forecast.effect(self) -> Effect {
  if @lost.is_empty() { return :starts }
  if @gained.is_empty() { return :ends }
  if @lost.size < @gained.size { return :splits }
  if @lost.size > @gained.size { :joins } else { :reshapes }
}

// Whether a change is still to come, or has been made.
pub type Tense = coming | done

pub fn Tense.pick(self, coming: Str, done: Str) -> Text {
  if self == :coming { coming } else { done }
}

// The end of a sentence, such as "splits a tune of 14 beats into 12 and 4".
pub fn Forecast.in_words(self, tense: Tense) -> Text {
  match @effect() {
    :starts => "{tense.pick("starts", "started")} {tunes_of(@gained)}"
    :ends => "{tense.pick("ends", "ended")} {tunes_of(@lost)}"
    :splits => "{tense.pick("splits", "split")} {tunes_of(@lost)} into {listed(@gained)}"
    :joins => "{tense.pick("joins", "joined")} {tunes_of(@lost)} into {listed(@gained)}"
    :reshapes => "{tense.pick("turns", "turned")} {tunes_of(@lost)} into {listed(@gained)}"
  }
}

// A label to go beside the pointer, such as "Split 14 → 12 + 4".
pub fn Forecast.in_short(self) -> Text {
  (lost, gained) = (lengths(@lost).join(" + "), lengths(@gained).join(" + "))
  match @effect() {
    :starts => "New {gained}"
    :ends => "End {lost}"
    :splits => "Split {lost} → {gained}"
    :joins => "Join {lost} → {gained}"
    :reshapes => "{lost} → {gained}"
  }
}

fn lengths(circuits: [Circuit]) -> List<Text> {
  circuits.sorted_by(circuit => -circuit.beats()).map(circuit => "{circuit.beats()}")
}

fn listed(circuits: [Circuit]) -> Text {
  var numbers = lengths(circuits)
  last = numbers.pop() else return "no"
  if numbers.is_empty() { last } else { "{numbers.join(", ")} and {last}" }
}

fn tunes_of(circuits: [Circuit]) -> Text {
  "{if circuits.size == 1 { "a tune" } else { "tunes" }} of {listed(circuits)} beats"
}
