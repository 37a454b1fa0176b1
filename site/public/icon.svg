<svg xmlns="http://www.w3.org/2000/svg" viewBox="0 0 32 32">
  <rect x="3" y="1" width="26" height="30" rx="4" fill="#8c2635"/>
  <path d="M11 8h10M8 16h9m4 0h3M8 23h9m4 0h3" stroke="#fffefb" stroke-width="2.5" stroke-linecap="round"/>
</svg>
