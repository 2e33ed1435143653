<svg xmlns="http://www.w3.org/2000/svg" viewBox="-11 -11 22 22">
  <g fill="#fbd0dd" stroke="#dd7c9e" stroke-width="0.5" stroke-linejoin="round">
    <path id="petal" d="M0 0C-5.5 -3.5 -4.5 -9 -1.5 -10.2L0 -8.6L1.5 -10.2C4.5 -9 5.5 -3.5 0 0Z"/>
    <use href="#petal" transform="rotate(72)"/>
    <use href="#petal" transform="rotate(144)"/>
    <use href="#petal" transform="rotate(216)"/>
    <use href="#petal" transform="rotate(288)"/>
  </g>
  <circle r="2" fill="#c2416f"/>
</svg>
