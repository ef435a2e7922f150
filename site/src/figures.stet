// The page's drawings of a chime, a visitor and the minotaur.
import ./chime { Chime, Material, Mode, is_low }

table outline(material: Material) -> Str {
  :bronze => "M-15 12 Q-11 8 -11 -2 A11 12 0 0 1 11 -2 Q11 8 15 12 Z"
  :glass  => "M0 -17 L16 0 L0 17 L-16 0 Z"
  :wood   => "M-11 -14 H11 V14 H-11 Z"
  :gong   => "M-14 0 A14 14 0 1 1 14 0 A14 14 0 1 1 -14 0"
  :drum   => "M-15 -11 H15 Q15 8 7 13 H-7 Q-15 8 -15 -11 Z"
}

// It's centered on the origin. A low chime is dark, since a small c looks much like a capital.
pub view ChimeFigure(chime: Chime, mode: Mode) {
  <g class="figure material-{chime.material.name}" class.low={is_low(chime.pitch)}>
    <path class="casting" d={outline(chime.material)}/>
    <text class="letter" y="6">{mode.spelling(chime.pitch)}</text>
  </g>
}

// A visitor from above, who faces east and holds their right hand out to the wall.
pub view VisitorFigure() {
  <ellipse class="shadow" cx="-1" rx="15" ry="19"/>
  <path class="arm" d="M0 10 L9 19"/>
  <path class="cloak" d="M0 -14 Q-16 -14 -23 -6 Q-17 0 -23 7 Q-14 14 0 14 Z"/>
  <ellipse class="robe" rx="8" ry="15"/>
  <circle class="face" cx="4" r="7"/>
  <circle class="hair" cx="0.5" r="7"/>
}

pub view Minotaur() {
  <svg class="minotaur" viewBox="-50 -50 100 100" aria-hidden="true">
    for flip in [1, -1] {
      <g transform="scale({flip} 1)">
        <path fill="#f4e6c8" d="M14 -24 Q38 -22 36 -48 Q54 -14 18 -11 Z"/>
        <path fill="#a34b24" d="M18 -10 Q34 -14 42 -3 Q30 6 18 1 Z"/>
        <path fill="#cf6a35" d="M-1 -26 H10 Q23 -24 23 -6 Q22 10 15 24 H-1 Z"/>
        <circle fill="#1c1210" cx="11" cy="-3" r="3.6"/>
        <circle fill="#fff" cx="12" cy="-4.2" r="1.1"/>
      </g>
    }
    <path
      fill="#5b2a16"
      d="M-15 -23 Q-8 -34 0 -29 Q8 -34 15 -23 Q10 -13 4 -17 Q0 -9 -4 -17 Q-10 -13 -15 -23"
    />
    <ellipse fill="#f0b88a" cy="21" rx="19" ry="13"/>
    <path fill="#5b2a16" d="M-11 19 a3 4 0 1 0 0 -.1 M5 19 a3 4 0 1 0 0 -.1"/>
    <path
      fill="none"
      stroke="#d9961a"
      stroke-width="3.5"
      stroke-linecap="round"
      d="M-7 22 A11 11 0 1 0 7 22"
    />
  </svg>
}
