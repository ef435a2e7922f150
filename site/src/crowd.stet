// The part of the picture that moves: the visitors, and the ripples from the chimes that they ring.
import ./figures { VisitorFigure }
import ./grid { Side }
import ./player
import ./shapes { Pose, pose_between, side_point, side_pose }
import ./studio
import ./tint { TintedGroup }

pub view Crowd() {
  for i, side in studio.visitors key i {
    <Visitor side={side} ahead={studio.visitors[..i].count(other => other == side)}/>
  }
  for ripple in player.ripples key "{ripple.beat} {ripple.side.number()}" {
    <g transform="translate({side_point(ripple.side).coordinates()})">
      <circle class="ripple" r="20" style.animation-delay="{ripple.delay.ms()}ms"/>
    </g>
  }
}

// Visitors who share a panel walk in single file, and this one has `ahead` of them in front.
view Visitor(side: Side, ahead: Int) {
  live panels = studio.circuits.first_where(circuit => circuit.panels.has(side))?.panels else []
  live pose = pose_on(@panels, side, player.progress)

  <TintedGroup
    beats={@panels.size}
    class="visitor"
    transform="translate({@pose.at.x.to_fixed(1)} {@pose.at.y.to_fixed(1)})"
  >
    <g transform="rotate({@pose.degrees.to_fixed(0)}) translate({-12 * min(ahead, 3)})">
      <VisitorFigure/>
    </g>
  </TintedGroup>
}

// On a bare floor a visitor has no circuit, and stands still.
fn pose_on(panels: [Side], side: Side, progress: F64) -> Pose {
  at = panels.find(side) else return side_pose(side)
  if progress >= 0.0 {
    return pose_between(side, panels[(at + 1) % panels.size], progress)
  }

  pose_between(panels[(at - 1).floor_mod(panels.size)], side, 1.0 + progress)
}
