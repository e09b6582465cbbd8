<svg xmlns="http://www.w3.org/2000/svg" viewBox="0 0 32 32">
  <g transform="rotate(-20 16 16)">
    <path d="M16 4C9 4 6 9 4 13l-3 3 3 3c2 4 5 9 12 9z" fill="#f8d83a"/>
    <path d="M16 4a14 12 0 0 1 0 24z" fill="#2f8a4c"/>
  </g>
</svg>
