// The goods. Each stands on the origin, and fits in a box 50 wide and 58 high.
import ../rules/load { Good }

pub view GoodPicture(good: Good) {
  <g class="good {good.name}" stroke="#2b1c14" stroke-width="1.5" stroke-linejoin="round">
    match good {
      :cheese => <Cheese/>
      :goose => <Goose/>
      :barrel => <Barrel/>
    }
  </g>
}

view Cheese() {
  <path fill="#f6c13d" d="M -22 -1 V -22 L 22 -27 V -4 Z"/>
  <path fill="#ffe184" d="M -22 -22 L 5 -41 Q 19 -38 22 -27 Z"/>
  <g fill="#d9951f" stroke="none">
    <circle cx="-11" cy="-11" r="3.6"/>
    <circle cx="3" cy="-17" r="2.6"/>
    <circle cx="13" cy="-11" r="4"/>
    <ellipse cx="4" cy="-31" rx="4" ry="2"/>
  </g>
}

view Goose() {
  <path fill="none" stroke="#f08a24" stroke-width="2.6" d="M -6 -9 V -1 h 5 M 3 -9 V -1 h 5"/>
  <path fill="#f08a24" d="M 15 -53 L 25 -48 L 15 -45 Z"/>
  <path
    fill="#fffaf0"
    d="M -23 -31 Q -12 -25 -3 -28 Q 5 -29 4 -44 Q 2 -56 11 -56 Q 19 -55 16 -45 Q 12 -40 16 -29 Q 22 -8 -1 -7 Q -20 -7 -23 -31 Z"
  />
  <path fill="#ddd6c8" stroke="none" d="M -15 -22 Q -3 -25 7 -21 Q 3 -10 -8 -14 Z"/>
  <circle fill="#2b1c14" stroke="none" cx="11.5" cy="-50.5" r="1.5"/>
}

view Barrel() {
  <path fill="#c4733a" d="M -15 -1 Q -27 -26 -15 -51 H 15 Q 27 -26 15 -1 Z"/>
  <path fill="none" stroke="#8f4c22" d="M -6 -2 Q -11 -26 -6 -50 M 6 -2 Q 11 -26 6 -50"/>
  <path
    fill="#8d99a0"
    d="M -19.5 -36 l 1.2 -6 H 18.3 l 1.2 6 Z M -19.5 -16 l 1.2 6 H 18.3 l 1.2 -6 Z"
  />
  <circle fill="#5b3017" stroke="none" cy="-26" r="2.8"/>
}
