<svg xmlns="http://www.w3.org/2000/svg" viewBox="0 0 120 190" width="120" height="190">
  <path d="M6 190v-62q0-24 26-30l18-6h20l18 6q26 6 26 30v62z" fill="#3b4256"/>
  <path d="M50 76h20v19q-10 12-20 0z" fill="#d6a37f"/>
  <path d="M48 91l12 8 12-8 3 4-15 54-15-54z" fill="#fffdf5"/><path d="M56 99h8l-1 7 4 22-7 20-7-20 4-22z" fill="#a32f2f"/><path d="M45 94l15 55-23-37 5-3-5-5zM75 94l-15 55 23-37-5-3 5-5z" fill="#2c3243"/><path d="M79 130l5-7 3 4 3-3 2 6z" fill="#fffdf5"/>
  <path d="M25 132v58M95 132v58" stroke="#000" stroke-opacity=".16" stroke-width="2"/>
  <g fill="#d6a37f"><ellipse cx="35" cy="58" rx="4.5" ry="7"/><ellipse cx="85" cy="58" rx="4.5" ry="7"/></g>
  <path d="M36 48q0-28 24-28t24 28v10q0 28-24 28T36 58z" fill="#efc3a2"/>
  <path d="M35 53q-6-30 12-35 16-9 32 1 12 8 6 34l-5-17q-18 2-32-4l-8 6z" fill="#27201f"/>
  <g fill="#d6574a" opacity=".16"><circle cx="45" cy="66" r="5"/><circle cx="75" cy="66" r="5"/></g>
  <g fill="#1f1613"><ellipse cx="49.5" cy="55" rx="2.2" ry="2.7"/><ellipse cx="70.5" cy="55" rx="2.2" ry="2.7"/></g>
  <g fill="none" stroke-linecap="round" stroke-width="2.2"><path d="M44 47l10 3M66 47q5-5 11-2" stroke="#2b1d18"/><path d="M60 57l-3 8q3 2 6 0" stroke="#d6a37f"/><path d="M53 75q8 1 14-3" stroke="#5c221d"/></g>
</svg>
