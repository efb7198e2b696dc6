<svg xmlns="http://www.w3.org/2000/svg" viewBox="0 0 32 32">
  <rect width="32" height="32" rx="7" fill="#2a2722"/>
  <g transform="rotate(-14 16 16)">
    <rect x="3" y="11" width="26" height="10" rx="1" fill="#f9c416"/>
    <rect x="10" y="13.5" width="12" height="5" rx="2.5" fill="#2a2722"/>
    <circle cx="18.5" cy="16" r="1.6" fill="#c8f56e"/>
  </g>
</svg>
