<svg xmlns="http://www.w3.org/2000/svg" viewBox="0 0 64 64">
  <circle cx="32" cy="32" r="31" fill="#6332ad"/>
  <g fill="none" stroke-width="3" stroke-linecap="round">
    <path stroke="#2fcfa5" d="M 29 56 C 6 54 1 26 18 12 M 35 56 C 58 54 63 26 46 12"/>
    <path stroke="#f6eefc" d="M 29 48 C 10 43 12 18 29 9 M 35 48 C 54 43 52 18 35 9"/>
    <path stroke="#ff85ad" d="M 30 39 C 20 34 22 23 32 17 C 42 23 44 34 34 39"/>
  </g>
  <path fill="#f6eefc" d="M 26 62 Q 30 48 32 26 Q 34 48 38 62 Q 32 64 26 62"/>
</svg>
