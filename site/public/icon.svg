<svg xmlns="http://www.w3.org/2000/svg" viewBox="0 0 32 32">
  <rect width="32" height="32" rx="7" fill="#d9503a"/>
  <g fill="#fffaf0">
    <rect x="5" y="5" width="9" height="9" rx="2"/>
    <rect x="5" y="18" width="9" height="9" rx="2"/>
    <rect x="18" y="18" width="9" height="9" rx="2"/>
  </g>
  <rect x="18" y="4" width="9" height="9" rx="2" fill="#ffc83d" transform="rotate(22 22.5 8.5)"/>
</svg>
