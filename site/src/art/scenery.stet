// The valley and the bridge, in a picture 1000 wide and 520 high. The road is at 408.

pub view Valley() {
  <defs>
    <linearGradient id="sky" x2="0" y2="1">
      <stop offset="0" stop-color="#5f9ea8"/>
      <stop offset="0.55" stop-color="#f4d9a0"/>
      <stop offset="0.8" stop-color="#f3b57c"/>
    </linearGradient>
  </defs>
  <rect fill="url(#sky)" width="1000" height="520"/>
  <circle fill="#fff3cf" opacity="0.35" cx="520" cy="190" r="82"/>
  <circle fill="#fff3cf" cx="520" cy="190" r="52"/>
  <Cloud x={70} y={44}/>
  <Cloud x={470} y={84}/>
  <Cloud x={820} y={52}/>
  <path
    fill="#b3a9a6"
    d="M 0 250 L 110 170 L 230 240 L 370 160 L 500 262 L 580 222 L 670 262 L 830 140 L 1000 240 V 520 H 0 Z"
  />
  <path fill="#86a08c" d="M 0 290 Q 140 240 300 292 T 620 290 T 1000 270 V 520 H 0 Z"/>
  for tree in 0..26 {
    <Fir x={tree * 40 + tree * 7 % 23} y={338 + tree * 11 % 24}/>
  }
  <path fill="#5d8068" d="M 0 340 Q 250 320 500 346 T 1000 334 V 520 H 0 Z"/>
  <rect fill="#3f7f8c" y="470" width="1000" height="50"/>
  <path
    fill="none"
    stroke="#a9d6d2"
    stroke-width="3"
    stroke-linecap="round"
    d="M 110 494 h 60 m 20 14 h 44 M 430 506 h 70 m 14 -18 h 50 M 770 490 h 48 m 16 17 h 64"
  />
}

view Cloud(x: Int, y: Int) {
  <path
    transform="translate({x} {y})"
    fill="#fff8e6"
    opacity="0.6"
    d="M 0 0 q 4 -18 26 -15 q 12 -22 38 -10 q 16 -6 26 9 q 24 -2 28 16 Z"
  />
}

view Fir(x: Int, y: Int) {
  <path
    transform="translate({x} {y})"
    fill="#6b8d76"
    d="M -20 0 L -8 -26 h -6 L 0 -62 L 14 -26 h -6 L 20 0 Z"
  />
}

const arches =
  "M 30 522 a 140 78 0 0 1 280 0 M 360 522 a 140 78 0 0 1 280 0 M 690 522 a 140 78 0 0 1 280 0"

pub view Bridge() {
  <defs>
    <pattern id="stones" width="72" height="48" patternUnits="userSpaceOnUse">
      <rect fill="#7d7468" width="72" height="48"/>
      <rect fill="#a59a88" x="1" y="1" width="42" height="22" rx="4"/>
      <rect fill="#998f80" x="45" y="1" width="26" height="22" rx="4"/>
      <rect fill="#9d937f" x="-14" y="25" width="36" height="22" rx="4"/>
      <rect fill="#ada28e" x="24" y="25" width="32" height="22" rx="4"/>
      <rect fill="#9d937f" x="58" y="25" width="36" height="22" rx="4"/>
    </pattern>
  </defs>
  <rect fill="url(#stones)" y="360" width="1000" height="40"/>
  <rect fill="#b9ae99" y="354" width="1000" height="9"/>
  <rect fill="#d5bd90" y="394" width="1000" height="26"/>
  <path fill="url(#stones)" fill-rule="evenodd" d="M 0 420 H 1000 V 522 H 0 Z {arches}"/>
  <path fill="#14302f" opacity="0.35" d={arches}/>
  <path fill="none" stroke="#5f574d" stroke-width="18" d={arches}/>
  <path fill="none" stroke="#c2b6a0" stroke-width="14" stroke-dasharray="24 3" d={arches}/>
  <rect fill="#5f574d" y="418" width="1000" height="12"/>
  <rect fill="#c2b6a0" y="416" width="1000" height="10"/>
}

// Flags for market day, overhead and along the bridge's side. They stay clear of a cart's shelves.
pub view Bunting() {
  <g class="bunting" stroke="#2b1c14" stroke-width="1.5" stroke-linejoin="round">
    for swag in 0..4 {
      <Swag x={swag * 250} y={2} sag={26}/>
      <Swag x={swag * 250} y={421} sag={14}/>
    }
  </g>
}

const flag_colors: List<Literal> = ["#b8432f", "#f6c13d", "#21688a", "#fffaf0"]

// A rope that's 250 wide, with eight flags.
view Swag(x: Int, y: Int, sag: Int) {
  <g transform="translate({x} {y})">
    <path fill="none" d="M 0 0 Q 125 {2 * sag} 250 0"/>
    for flag in 0..8 {
      left = 8 + flag * 30
      <path
        fill={flag_colors[flag % flag_colors.size]}
        d="M {left} {droop(left, sag)} L {left + 24} {droop(left + 24, sag)} L {left + 12} {droop(left + 12, sag) + 28} Z"
      />
    }
  </g>
}

// How far the rope hangs at this point along it.
fn droop(along: Int, sag: Int) -> Int { sag * along * (250 - along) / (125 * 125) }
