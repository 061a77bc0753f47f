<svg xmlns="http://www.w3.org/2000/svg" viewBox="-16 -16 32 32">
  <circle r="16" fill="#0a132b"/>
  <g stroke="#9be4ff" stroke-width="1.8" stroke-linecap="round" fill="none">
    <path id="arm" d="M-13 0H13M10-3.5 8 0l2 3.5M-10-3.5-8 0l-2 3.5"/>
    <use href="#arm" transform="rotate(60)"/>
    <use href="#arm" transform="rotate(120)"/>
  </g>
</svg>
