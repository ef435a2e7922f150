// The picture of the maze.
import ./circuits { Circuit }
import ./crowd { Crowd }
import ./figures { ChimeFigure }
import ./grid { Post }
import ./maze { Maze }
import ./shapes { circuit_path, hue, margin, post_point, side_point, wall_path }
import ./studio

pub view Board() {
  <svg
    id="maze"
    viewBox="{-margin} {-margin} {shapes.picture_width} {shapes.picture_height}"
    role="img"
    aria-label="The maze"
  >
    <Floor/>
    for circuit in studio.circuits key circuit.panels[0].number() {
      <Thread circuit={circuit}/>
    }
    <Walls maze={studio.maze}/>
    <Chimes maze={studio.maze}/>
    <Crowd/>
  </svg>
}

view Floor() {
  <path class="joints" d={grid.all_gaps.map(wall_path).join(" ")}/>
  for y in 0..=grid.rows {
    for x in 0..=grid.columns {
      at = post_point(Post { x, y })
      <circle class="post" cx={at.x} cy={at.y} r="4"/>
    }
  }
}

view Thread(circuit: Circuit) {
  live is_silent = not studio.visitors.any(visitor => circuit.panels.has(visitor))
  live path = circuit_path(circuit)

  <g class="thread tinted" class.silent={@is_silent} style.--hue={hue(circuit.beats())}>
    <path class="glow" d={@path}/>
    <path class="line" d={@path}/>
  </g>
}

view Walls(maze: Maze) {
  <path class="wall-shadows" d={maze.walls.keys().map(wall_path).join(" ")}/>
  for gap in maze.walls.keys() key gap.front().number() {
    <path class="wall" d={wall_path(gap)}/>
  }

  // A peg at each end of a wall lets the eye count panels.
  <path
    class="pegs"
    d={maze.sides().map(side => "M{post_point(side.end()).coordinates()} h0").join(" ")}
  />
}

view Chimes(maze: Maze) {
  for side in maze.sides() key side.number() {
    chime = maze.chime_on(side) else continue
    <g class="chime" transform="translate({side_point(side).coordinates()})">
      <ChimeFigure chime={chime} mode={studio.mode}/>
    </g>
  }
}
