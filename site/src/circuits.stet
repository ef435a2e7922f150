// Traces the closed walks that a maze's walls make. Each one is a tune.
import ./grid { Side }
import ./maze { Maze, paths_never_merge }

// The panels in the order that a visitor passes them.
pub data Circuit { panels: List<Side> }

pub fn Circuit.beats(self) -> Int { @panels.size }

pub fn Circuit.has_any(self, sides: [Side]) -> Bool { sides.any(side => @panels.has(side)) }

// The panel that's furthest along the circuit, either way, from any of these visitors.
pub fn Circuit.roomiest_panel(self, visitors: [Side]) -> Side {
  taken = visitors.filter_map(visitor => @panels.find(visitor))
  room = List.filled_by(@beats(), at => taken.map(other => @beats_between(at, other)).min() else 0)
  @panels[room.find(room.max() else 0) else panic("a circuit has no panels")]
}

fn Circuit.beats_between(self, a: Int, b: Int) -> Int {
  min((a - b).abs(), @beats() - (a - b).abs())
}

// How many beats pass before visitors on all of these circuits are back where they began at once.
pub fn repeat_length(circuits: [Circuit]) -> Int {
  var beats = 1
  for circuit in circuits {
    so_far = beats
    while beats % circuit.beats() != 0 { beats += so_far }
  }

  beats
}

// Each panel is part of a wall and leads to the one after it, and none comes twice.
pub spec fn is_walk(maze: Maze, panels: [Side]) -> Bool {
  (every panel in panels { maze.has(panel) })
    and (every i in 1..panels.size { maze.next(panels[i - 1]) == panels[i] })
    and every j in 0..panels.size {
      every i in 0..j { panels[i] != panels[j] }
    }
}

// A circuit is a walk whose last panel leads back to its first.
pub spec fn is_circuit(maze: Maze, panels: [Side]) -> Bool {
  panels.size > 0 and is_walk(maze, panels) and maze.next(panels[panels.size - 1]) == panels[0]
}

pub fn circuit_from(maze: Maze, start: Side) -> Circuit {
  require maze.has(start)
  claim is_circuit(maze, result.panels) and result.panels[0] == start
  claim terminates

  var panels: List<Side> = [start]
  var panel = maze.next(start)
  while panel != start {
    invariant panels.size > 0 and panels[0] == start and is_walk(maze, panels)
    invariant panel == maze.next(panels[panels.size - 1])
    decreases grid.side_numbers - panels.size

    prove every i in 1..panels.size { panels[i] != panel } by {
      paths_never_merge(maze, panels[i - 1], panels[panels.size - 1])
    }

    panels.push(panel)
    proof pigeonhole_in_range(panels, side => side.number(), 0, grid.side_numbers)
    panel = maze.next(panel)
  }

  Circuit { panels }
}

// Each circuit begins at its first panel in reading order, so a maze is always traced the same way.
pub fn trace_circuits(maze: Maze) -> List<Circuit> {
  claim every circuit in result { is_circuit(maze, circuit.panels) }

  // Every side of every wall belongs to exactly one circuit.
  claim every side: Side { owners(result, side) == Int(maze.has(side)) }
  claim terminates

  var found = List<Circuit>()
  sides = maze.sides()
  for at, start in sides {
    invariant every circuit in found { is_circuit(maze, circuit.panels) }
    invariant every side: Side { owners(found, side) <= Int(maze.has(side)) }
    invariant every side in sides[..at] { owners(found, side) > 0 }

    if found.any(circuit => circuit.panels.has(start)) { continue }
    circuit = circuit_from(maze, start)
    prove every side in circuit.panels { owners(found, side) == 0 } by {
      prove every other in found { not other.panels.has(side) } by {
        never_cross(maze, circuit.panels, other.panels, 0)
      }
    }

    found.push(circuit)
  }

  found
}

// The circuit that a side belongs to, beginning where the list of tunes begins it.
pub fn circuit_with(maze: Maze, side: Side) -> Circuit? {
  claim (result is none) == not maze.has(side)
  claim if result is some(circuit) {
    trace_circuits(maze).has(circuit) and circuit.panels.has(side)
  }

  trace_circuits(maze).first_where(circuit => circuit.panels.has(side))
}

// How many of these circuits a side belongs to.
pub spec fn owners(circuits: [Circuit], side: Side) -> Int {
  circuits.count(circuit => circuit.panels.has(side))
}

pub proof fn only_one_owner(circuits: [Circuit], side: Side, a: Circuit, b: Circuit) {
  require owners(circuits, side) <= 1, circuits.has(a), circuits.has(b)
  claim if a.panels.has(side) and b.panels.has(side) { a == b }
}

// No walk leads out of a circuit, so another that begins outside it never enters it.
proof fn never_cross(maze: Maze, panels: [Side], other: [Side], from: Int) {
  require is_circuit(maze, panels), is_circuit(maze, other)
  require not other.has(panels[0]), 0 <= from < panels.size
  claim every i in from..panels.size { not other.has(panels[i]) }
  decreases panels.size - from

  if from + 1 < panels.size { never_cross(maze, panels, other, from + 1) }
}
