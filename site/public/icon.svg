<svg xmlns="http://www.w3.org/2000/svg" viewBox="-32 -32 64 64">
  <circle r="32" fill="#1b717f"/>
  <g id="pair">
    <path d="M 0 -29 Q 15 -14 0 0 Q -15 14 0 29 Q 15 14 0 0 Q -15 -14 0 -29" fill="#f78fb6"/>
  </g>
  <use href="#pair" transform="rotate(60)"/>
  <use href="#pair" transform="rotate(120)"/>
  <circle r="8" fill="#ffd23f"/>
</svg>
