import ./grid { Gap }
import ./helpers { level, maze_of, room, scattered_maze, upright }

fn lengths(gaps: [Gap]) -> List<Int> {
  trace_circuits(maze_of(gaps)).map(circuit => circuit.beats())
}

expect lengths([]) == []
expect lengths([level(0, 0)]) == [2]
expect lengths([level(0, 0), upright(1, 0), level(5, 5)]) == [4, 2]
expect lengths(room(8, 5)) == [4, 4]
expect lengths(room(1, 1) + [level(2, 1)]) == [6, 4]
expect lengths(grid.all_gaps) == [30] + List.filled(54, 4)

// Euler's formula counts the circuits without walking any: one round each group of joined walls,
// and one more for each wall that closes a loop.
test "there are as many circuits as Euler's formula says" (seed: u32) {
  maze = scattered_maze(seed)
  var groups = Map<grid.Post, Int>()
  var loops = 0
  for gap, _ in maze.walls {
    ends = [gap.front().start(), gap.front().end()]
    for post in ends {
      if not groups.has(post) { groups[post] = groups.size }
    }

    (kept, merged) = (groups[ends[0]], groups[ends[1]])
    if kept == merged { loops += 1 }
    for post in groups.keys() {
      if groups[post] == merged { groups[post] = kept }
    }
  }

  expect trace_circuits(maze).size == Set.of(groups.values()).size + loops
}
