<svg xmlns="http://www.w3.org/2000/svg" viewBox="0 0 120 190" width="120" height="190">
  <path d="M6 190v-62q0-24 26-30l18-6h20l18 6q26 6 26 30v62z" fill="#43607f"/>
  <path d="M50 76h20v19q-10 12-20 0z" fill="#c9946f"/>
  <path d="M49 95q11 10 22 0l-3 95H52z" fill="#cfd2d2"/><path d="M48 91l6 20-16-10zM72 91l-6 20 16-10z" fill="#324a64"/><rect x="74" y="121" width="17" height="8" rx="4" fill="#f6ecd9"/>
  <path d="M25 132v58M95 132v58" stroke="#000" stroke-opacity=".16" stroke-width="2"/>
  <g fill="#c9946f"><ellipse cx="35" cy="58" rx="4.5" ry="7"/><ellipse cx="85" cy="58" rx="4.5" ry="7"/></g>
  <path d="M36 48q0-28 24-28t24 28v10q0 28-24 28T36 58z" fill="#e6b48f"/>
  <path d="M36 42h3q-1 24 10 27 11-4 22 0 11-3 10-27h3v18q0 29-24 29T36 60z" fill="#8b7562"/>
  <g fill="#d6574a" opacity=".16"><circle cx="45" cy="66" r="5"/><circle cx="75" cy="66" r="5"/></g>
  <g fill="#1f1613"><ellipse cx="49.5" cy="55" rx="2.2" ry="2.7"/><ellipse cx="70.5" cy="55" rx="2.2" ry="2.7"/></g>
  <g fill="none" stroke-linecap="round" stroke-width="2.2"><path d="M44 49h10M66 49h10" stroke="#5b4636"/><path d="M60 57l-3 8q3 2 6 0" stroke="#c9946f"/><path d="M54 74h12" stroke="#5c221d"/></g>
  <path d="M34 41q0-27 26-27t26 27z" fill="#a8442f"/><path d="M29 44q31-15 62 0-31-4-62 0z" fill="#7d2f1f" stroke="#7d2f1f" stroke-width="3" stroke-linejoin="round"/>
</svg>
