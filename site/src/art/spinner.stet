// The troll's wheel on its post. The origin is the hub, and the ground is 162 below it.
import ../rules/wheel { segment_degrees }

// There are three colors, so that no color goes with the high numbers or the low ones.
const colors: List<Literal> = ["#b8432f", "#2f6f73", "#7a5290"]

pub view Spinner(degrees: Int) {
  <g stroke="#2b1c14" stroke-width="2.5" stroke-linejoin="round">
    <path fill="#8a5a33" d="M -9 0 L -12 148 H -38 V 162 H 38 V 148 H 12 L 9 0 Z"/>
    <circle fill="#a8733f" r="102"/>
    <g class="disc" style.rotate="{degrees}deg">
      for at, number in wheel.rim key at {
        <g class="segment" transform="rotate({at * segment_degrees})">
          <path
            fill={colors[at % 3]}
            stroke-width="1.5"
            d="M 0 0 L -24.3 -90.8 A 94 94 0 0 1 24.3 -90.8 Z"
          />
          <text y="-68">"{number}"</text>
          <circle fill="#f6c13d" stroke-width="1.5" cx="25" cy="-93.5" r="3.5"/>
        </g>
      }
    </g>
    <circle fill="#f6c13d" r="15"/>
    <path fill="#fffaf0" d="M -12 -116 H 12 L 0 -88 Z"/>
  </g>
}
