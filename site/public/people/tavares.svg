<svg xmlns="http://www.w3.org/2000/svg" viewBox="0 0 120 190" width="120" height="190">
  <path d="M60 11q33 0 33 36 9 14 3 27 7 20-14 28H38q-21-8-14-28-6-13 3-27 0-36 33-36z" fill="#2e1d19"/>
  <path d="M6 190v-62q0-24 26-30l18-6h20l18 6q26 6 26 30v62z" fill="#d1962f"/>
  <path d="M50 76h20v19q-10 12-20 0z" fill="#b87f58"/>
  <path d="M47 93q13 16 26 0l4 97H43z" fill="#f6ecd9"/><g fill="#8d5f17"><circle cx="39" cy="126" r="2"/><circle cx="39" cy="144" r="2"/></g>
  <path d="M25 132v58M95 132v58" stroke="#000" stroke-opacity=".16" stroke-width="2"/>
  <g fill="#b87f58"><ellipse cx="35" cy="58" rx="4.5" ry="7"/><ellipse cx="85" cy="58" rx="4.5" ry="7"/></g>
  <path d="M36 48q0-28 24-28t24 28v10q0 28-24 28T36 58z" fill="#d39c72"/>
  <path d="M34 56q-4-40 26-39t26 39q-4-15-17-24-14 14-31 14z" fill="#2e1d19"/>
  <g fill="#d6574a" opacity=".16"><circle cx="45" cy="66" r="5"/><circle cx="75" cy="66" r="5"/></g>
  <g fill="#1f1613"><ellipse cx="49.5" cy="55" rx="2.2" ry="2.7"/><ellipse cx="70.5" cy="55" rx="2.2" ry="2.7"/></g>
  <g fill="none" stroke-linecap="round" stroke-width="2.2"><path d="M44 47q5-3 10 0M66 47q5-3 10 0" stroke="#2b1d18"/><path d="M60 57l-3 8q3 2 6 0" stroke="#b87f58"/><path d="M53 73q7 5 14 0" stroke="#5c221d"/></g>
  <g fill="none" stroke="#f0c75a" stroke-width="1.8"><circle cx="34" cy="69" r="4.5"/><circle cx="86" cy="69" r="4.5"/></g>
</svg>
