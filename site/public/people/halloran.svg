<svg xmlns="http://www.w3.org/2000/svg" viewBox="0 0 120 190" width="120" height="190">
  <circle cx="60" cy="15" r="13" fill="#96482a"/><path d="M42 4l38 15" stroke="#e8b93c" stroke-width="2.5" stroke-linecap="round"/>
  <path d="M6 190v-62q0-24 26-30l18-6h20l18 6q26 6 26 30v62z" fill="#ece2cf"/>
  <path d="M50 76h20v19q-10 12-20 0z" fill="#dba886"/>
  <path d="M38 96l6-2 3 22h26l3-22 6 2 6 94H32z" fill="#2f6f7a"/><rect x="63" y="123" width="16" height="7" rx="1.5" fill="#fffdf5"/>
  <path d="M25 132v58M95 132v58" stroke="#000" stroke-opacity=".16" stroke-width="2"/>
  <g fill="#dba886"><ellipse cx="35" cy="58" rx="4.5" ry="7"/><ellipse cx="85" cy="58" rx="4.5" ry="7"/></g>
  <path d="M36 48q0-28 24-28t24 28v10q0 28-24 28T36 58z" fill="#f1c7a8"/>
  <path d="M34 54q-3-37 26-37t26 37q-6-17-26-22-20 5-26 22z" fill="#b05a33"/>
  <g fill="#d6574a" opacity=".16"><circle cx="45" cy="66" r="5"/><circle cx="75" cy="66" r="5"/></g>
  <g fill="#1f1613"><ellipse cx="49.5" cy="55" rx="2.2" ry="2.7"/><ellipse cx="70.5" cy="55" rx="2.2" ry="2.7"/></g>
  <g fill="none" stroke-linecap="round" stroke-width="2.2"><path d="M44 47q5-3 10 0M66 47q5-3 10 0" stroke="#96482a"/><path d="M60 57l-3 8q3 2 6 0" stroke="#dba886"/><path d="M52 72q8 7 16 0" stroke="#5c221d"/></g>
  <path d="M40 51h16q1 11-7 11t-9-11zM80 51H64q-1 11 7 11t9-11zM56 53h8" fill="none" stroke="#7a2f3d" stroke-width="1.7"/>
</svg>
