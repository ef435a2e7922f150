// Works out what a change of walls does to the tunes.
import ./circuits { Circuit, is_circuit, owners, trace_circuits }
import ./grid
import ./maze { Maze }

// `lost` has the circuits that the change ends, and `gained` has those that take their place.
pub data Forecast { lost: List<Circuit>, gained: List<Circuit> }

pub fn compare(before: Maze, after: Maze) -> Forecast {
  // It names only circuits that really end or begin.
  claim every circuit in result.lost {
    is_circuit(before, circuit.panels) and not is_circuit(after, circuit.panels)
  }

  claim every circuit in result.gained {
    is_circuit(after, circuit.panels) and not is_circuit(before, circuit.panels)
  }

  // Any circuit that it doesn't name is in both mazes, panel for panel.
  claim every circuit in trace_circuits(before) {
    result.lost.has(circuit) or is_circuit(after, circuit.panels)
  }

  claim every circuit in trace_circuits(after) {
    result.gained.has(circuit) or is_circuit(before, circuit.panels)
  }

  // It names none twice.
  claim every side: grid.Side {
    owners(result.lost, side) <= 1 and owners(result.gained, side) <= 1
  }

  Forecast {
    lost: trace_circuits(before).filter(circuit => not can_walk(after, circuit)),
    gained: trace_circuits(after).filter(circuit => not can_walk(before, circuit)),
  }
}

fn can_walk(maze: Maze, circuit: Circuit) -> Bool {
  panels = circuit.panels
  last = panels.last() else return false
  for i in 1..panels.size {
    if maze.next(panels[i - 1]) != panels[i] { return false }
  }

  maze.next(last) == panels[0] and panels.all(panel => maze.has(panel))
}

pub type Effect = starts | ends | splits | joins | reshapes

pub fn Forecast.effect(self) -> Effect {
  if @lost.is_empty() { return :starts }
  if @gained.is_empty() { return :ends }
  if @lost.size < @gained.size { return :splits }
  if @lost.size > @gained.size { :joins } else { :reshapes }
}
