<svg xmlns="http://www.w3.org/2000/svg" viewBox="-25 -46 50 50" stroke="#2b1c14" stroke-width="2" stroke-linejoin="round">
  <path fill="#f6c13d" d="M -22 -1 V -22 L 22 -27 V -4 Z"/>
  <path fill="#ffe184" d="M -22 -22 L 5 -41 Q 19 -38 22 -27 Z"/>
  <path stroke="#d9951f" stroke-width="8" stroke-linecap="round" d="M -10 -11 h 0.1 M 11 -14 h 0.1"/>
</svg>
