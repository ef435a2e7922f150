// The picture of the maze.
import ./circuits { Circuit }
import ./crowd { Crowd }
import ./editor
import ./figures { ChimeFigure }
import ./grid { Post }
import ./keys
import ./maze { Maze }
import ./pointer
import ./preview
import ./scribe
import ./shapes { circuit_path, margin, post_point, side_point, side_pose, wall_path }
import ./studio
import ./tint { TintedGroup }
import ./tunes

pub view Board() {
  <svg
    id="maze"
    viewBox="{-margin} {-margin} {shapes.picture_width} {shapes.picture_height}"
    role="application"
    tabindex="0"
    aria-label="The maze"
    class.ready={editor.intent is not none}
    on.keydown={keys.press_on_maze(event)}
    on.blur={editor.cancel_and_leave()}
    on.pointerenter={pointer.enter(event)}
    on.pointerdown={pointer.down(event)}
    on.pointermove={pointer.move(event)}
    on.pointerup={pointer.up(event)}
    on.pointerleave={pointer.leave(event)}
    on.pointercancel={pointer.leave(event)}
  >
    <Floor/>
    for circuit in studio.circuits key circuit.panels[0].number() {
      <Thread circuit={circuit}/>
    }
    <Walls maze={studio.maze}/>
    <preview.ComingWalls/>
    <LitPanel/>
    <Chimes maze={preview.maze}/>
    <preview.Newcomers/>
    <preview.Target/>
    <Crowd/>
    <preview.Verdict/>
  </svg>
}

view Floor() {
  <path class="joints" d={grid.all_gaps.map(wall_path).join(" ")}/>
  for y in 0..=grid.rows {
    for x in 0..=grid.columns {
      at = post_point(Post { x, y })
      <circle class="post" cx={at.x} cy={at.y} r="4"/>
    }
  }
}

view Thread(circuit: Circuit) {
  live is_silent = not circuit.has_any(studio.visitors)
  live is_going = preview.forecast.lost.has(circuit)
  live is_aside = not preview.forecast.lost.is_empty()
    or (tunes.pointed is some(other) and other != circuit and studio.circuits.has(other))
  live path = circuit_path(circuit)

  <TintedGroup
    beats={circuit.beats()}
    class="thread"
    class.silent={@is_silent}
    class.going={@is_going}
    class.aside={@is_aside}
  >
    <path class="glow" d={@path}/>
    <path class="line" d={@path}/>
  </TintedGroup>
}

view Walls(maze: Maze) {
  <path class="wall-shadows" d={preview.maze.walls.keys().map(wall_path).join(" ")}/>
  for gap in maze.walls.keys() key gap.front().number() {
    <path class="wall" class.going={not preview.maze.walls.has(gap)} d={wall_path(gap)}/>
  }

  // A peg at each end of a wall lets the eye count panels.
  <path
    class="pegs"
    d={maze.sides().map(side => "M{post_point(side.end()).coordinates()} h0").join(" ")}
  />
}

// The panel whose column is pointed at in the score.
view LitPanel() {
  pose = side_pose(scribe.lit_panel else return)

  <g class="lit" transform={pose.transform()}>
    <rect x="-50" y="-25" width="100" height="50" rx="10"/>
    <path d="M-48 21 H48"/>
  </g>
}

// These are drawn as the edit under the hand would leave them.
view Chimes(maze: Maze) {
  live shows_hooks = editor.hand.tool == :chimes

  for side in maze.sides() key side.number() {
    place = "translate({side_point(side).coordinates()})"
    if maze.chime_on(side) is some(chime) {
      <g class="chime" transform={place}><ChimeFigure chime={chime} mode={studio.mode}/></g>
    } else if studio.maze.chime_on(side) is some(chime) {
      <g class="chime going" transform={place}><ChimeFigure chime={chime} mode={studio.mode}/></g>
    } else if @shows_hooks {
      <circle class="hook" transform={place} r="6"/>
    }
  }
}
