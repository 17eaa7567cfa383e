// The troll, facing left. The origin is between his feet, and he's about 290 high.

pub type Mood = calm | shouting | smug | glum

const skin: Literal = "#86a45c"
const shade: Literal = "#6d8c4a"
const ink: Literal = "#2b1c14"

pub view Troll(mood: Mood, is_spinning: Bool = false) {
  <g
    class="troll {mood.name}"
    stroke={ink}
    stroke-width="2.5"
    stroke-linejoin="round"
    stroke-linecap="round"
  >
    <path
      fill={shade}
      d="M -52 -50 V -20 Q -82 -20 -80 0 H -14 V -50 Z M 16 -50 V -20 Q -6 -18 -4 0 H 60 V -50 Z"
    />
    <g class="arm" class.spinning={is_spinning}>
      <path
        fill={shade}
        d="M -56 -178 Q -84 -150 -98 -128 Q -126 -132 -124 -106 Q -116 -86 -92 -98 Q -64 -108 -44 -140 Z"
      />
    </g>
    <Body/>
    <g transform="translate(-10 -206)"><g class="head"><Head mood={mood}/></g></g>
  </g>
}

view Body() {
  <path fill={skin} d="M -66 -176 Q -96 -100 -72 -50 H 78 Q 106 -120 74 -186 Q 10 -226 -66 -176 Z"/>
  <ellipse fill="#a9bf7c" stroke="none" cx="-16" cy="-108" rx="50" ry="46"/>
  <path fill="none" d="M -24 -96 q 4 5 9 0"/>
  <path
    fill="#7b4a2d"
    d="M -79 -74 Q 0 -56 86 -76 L 82 -34 l -20 8 l -16 -10 l -22 12 l -22 -10 l -22 10 l -20 -12 l -18 8 l -16 -10 Z"
  />
  <path fill="none" stroke="#d9b878" stroke-width="6" d="M -77 -72 Q 0 -54 84 -74"/>
  <path
    fill={skin}
    d="M 58 -178 Q 104 -170 104 -104 Q 110 -70 84 -68 Q 58 -70 68 -100 Q 66 -126 52 -140"
  />
  <path fill="#d9b06a" d="M 78 -68 Q 54 -44 62 -24 Q 84 -12 106 -24 Q 112 -44 90 -68 Z"/>
  <circle fill="#f6c13d" cx="84" cy="-38" r="9"/>
}

view Head(mood: Mood) {
  <path
    fill={shade}
    d="M -46 -22 Q -72 -42 -92 -36 Q -80 0 -50 6 Z M 48 -22 Q 76 -44 98 -36 Q 84 0 52 6 Z"
  />
  <path fill={skin} d="M -50 -20 Q -46 -62 0 -62 Q 48 -62 52 -20 Q 72 52 0 56 Q -70 52 -50 -20 Z"/>
  <path
    fill="#3f6b3a"
    d="M -38 -48 q -6 -18 12 -18 q 6 -16 24 -8 q 16 -10 26 6 q 20 0 16 20 q -12 6 -20 -2 q -10 8 -20 0 q -10 8 -20 0 q -8 8 -18 2 Z"
  />
  <path fill="#fffaf0" d="M 16 -68 l 2 -16 h 8 l -1 17 Z"/>
  <path fill="#d2452f" d="M 4 -84 Q 24 -112 42 -80 Z"/>
  <path fill="none" stroke="#fffaf0" stroke-width="4.5" d="M 17 -89 h 0.1 M 30 -88 h 0.1"/>
  <Eyes mood={mood}/>
  <path fill={if mood == :shouting { "#5a1f1c" } else { "none" }} stroke-width="3" d={mouth(mood)}/>
  <g fill="#fffaf0" transform="translate(0 {tusk_drop(mood)})">
    <path d="M -33 0 Q -42 -10 -38 -22 Q -28 -12 -22 2 Z M 29 0 Q 38 -10 34 -22 Q 24 -12 18 2 Z"/>
  </g>
  <path fill="#9cb567" d="M -10 -18 Q -16 -6 -25 0 Q -32 18 -8 19 Q 18 18 12 2 Q 4 -6 2 -18"/>
  <circle fill={shade} stroke="none" cx="2" cy="7" r="3"/>
}

view Eyes(mood: Mood) {
  <g class="eyes">
    <circle fill="#fff6d6" cx="-24" cy="-19" r="10"/>
    <circle fill="#fff6d6" cx="18" cy="-19" r="10"/>
    <path stroke-width="8" d="M -27 -18 h 0.1 M 15 -18 h 0.1"/>
  </g>
  <path fill="none" stroke="#35542f" stroke-width="8" d={brows(mood)}/>
}

table mouth(mood: Mood) -> Str {
  :calm     => "M -38 28 Q -2 42 34 28"
  :shouting => "M -38 22 Q -2 26 34 22 Q 34 50 -2 50 Q -38 50 -38 22 Z"
  :smug     => "M -42 22 Q -2 54 42 16"
  :glum     => "M -38 38 Q -2 22 34 38"
}

table tusk_drop(mood: Mood) -> Int {
  :calm or :smug => 31
  :shouting      => 43
  :glum          => 33
}

table brows(mood: Mood) -> Str {
  :calm     => "M -37 -31 L -13 -29 M 7 -29 L 31 -33"
  :shouting => "M -37 -39 L -13 -30 M 7 -30 L 31 -39"
  :smug     => "M -37 -28 L -13 -26 M 7 -35 Q 20 -44 32 -36"
  :glum     => "M -37 -25 L -15 -34 M 9 -34 L 31 -25"
}
