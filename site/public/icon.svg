<svg xmlns="http://www.w3.org/2000/svg" viewBox="0 0 32 32">
  <rect width="32" height="32" rx="7" fill="#f4cf4f"/>
  <path d="M8 17l6 6 10-14" fill="none" stroke="#1d3a31" stroke-width="4" stroke-linecap="round" stroke-linejoin="round"/>
</svg>
