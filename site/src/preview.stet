// Draws what the edit under the hand would do.
import ./editor
import ./figures { VisitorFigure }
import ./forecast { Forecast }
import ./grid { Side }
import ./label { label_area }
import ./piece { edited, preview }
import ./shapes { circuit_path, side_pose, wall_path }
import ./studio
import ./tint { TintedGroup }
import ./words { effect_in_short }

// The maze as it would be.
pub live maze = if editor.intent is some(change) {
  edited(studio.maze, change)
} else {
  studio.maze
}

pub live forecast = match editor.intent {
  some(change) => preview(studio.maze, change)
  none => Forecast { lost: [], gained: [] }
}

// These depend on where the visitors are, so they can change on any beat.
live newcomers: List<Side> = match editor.intent {
  some(change) => studio.outcome(change).newcomers
  none => []
}

pub view ComingWalls() {
  for circuit in @forecast.gained key circuit.panels[0].number() {
    path = circuit_path(circuit)
    <TintedGroup beats={circuit.beats()} class="coming-thread">
      <path class="glow" d={path}/>
      <path class="line" d={path}/>
    </TintedGroup>
  }
  for gap in @maze.walls.keys() key gap.front().number() {
    if studio.maze.walls.has(gap) { continue }
    <path class="coming-wall" d={wall_path(gap)}/>
  }
}

pub view Newcomers() {
  for side in @newcomers key side.number() {
    <g class="coming-visitor" transform={side_pose(side).transform()}>
      <VisitorFigure/>
    </g>
  }
}

// Marks the panel that a chime or a visitor would go to, or leave. It's also the keyboard's cursor.
pub view Target() {
  over = editor.hand.over else return

  side = if editor.intent is some(:dismiss(visitor)) { visitor } else { over }
  is_on_panel = editor.hand.tool != :walls and editor.intent is not none

  if not is_on_panel and not editor.is_steering { return }

  <g transform={side_pose(side).transform()}>
    <circle class="target" r="25"/>
    if editor.intent is some(:invite(_)) { <g class="coming-visitor"><VisitorFigure/></g> }
  </g>
}

pub view Verdict() {
  side = editor.hand.over else return

  if @forecast.lost.is_empty() and @forecast.gained.is_empty() { return }

  area = label_area(side.gap, @forecast, @newcomers)

  <g class="verdict" transform="translate({area.left} {area.top})">
    <rect width={area.width} height={area.height} rx="18"/>
    <text x={area.width / 2.0} y="25">{effect_in_short(@forecast)}</text>
  </g>
}
