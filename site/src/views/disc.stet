// The award, as a record that turns.
import ../rules/climb { Award }

pub view Disc(award: Award) {
  <svg class="disc award-{award.name}" viewBox="-100 -100 200 200" aria-hidden="true">
    <circle class="face" r="98"/>
    for radius in 44..96 by 5 { <circle class="groove" r={radius}/> }
    <path class="shine" d="M0 0L40 -89A98 98 0 0 1 80 -56ZM0 0L-40 89A98 98 0 0 1 -80 56Z"/>
    <g class="label">
      <circle r="36"/>
      <text y="-11">"TOLD"</text>
      <text y="21">"YOU SO"</text>
    </g>
    <circle class="hole" r="4"/>
    if award == :bargain_bin {
      <path class="crack" d="M-20 -31l-14 -8l2 -16l-18 -8l-4 -19"/>
    }
  </svg>
}
