<svg xmlns="http://www.w3.org/2000/svg" viewBox="0 0 120 190" width="120" height="190">
  <path d="M60 13q31 0 31 37v26q-6 8-16 6H45q-10 2-16-6V50q0-37 31-37z" fill="#b9b7ba"/>
  <path d="M6 190v-62q0-24 26-30l18-6h20l18 6q26 6 26 30v62z" fill="#20212a"/>
  <path d="M50 76h20v19q-10 12-20 0z" fill="#99633f"/>
  <path d="M48 91l12 9 12-9 4 5-9 10 2 18H51l2-18-9-10z" fill="#fffdf5"/><path d="M60 101v23" stroke="#cfc9bb" stroke-width="1.5"/><path d="M38 110v80M82 110v80" stroke="#363846" stroke-width="2"/>
  <path d="M25 132v58M95 132v58" stroke="#000" stroke-opacity=".16" stroke-width="2"/>
  <g fill="#99633f"><ellipse cx="35" cy="58" rx="4.5" ry="7"/><ellipse cx="85" cy="58" rx="4.5" ry="7"/></g>
  <path d="M36 48q0-28 24-28t24 28v10q0 28-24 28T36 58z" fill="#b57c55"/>
  <path d="M34 56q-4-39 26-39t26 39q-4-12-8-14-18 0-29-11-11 8-15 25z" fill="#d7d5d6"/>
  <g fill="#d6574a" opacity=".16"><circle cx="45" cy="66" r="5"/><circle cx="75" cy="66" r="5"/></g>
  <g fill="#1f1613"><ellipse cx="49.5" cy="55" rx="2.2" ry="2.7"/><ellipse cx="70.5" cy="55" rx="2.2" ry="2.7"/></g>
  <g fill="none" stroke-linecap="round" stroke-width="2.2"><path d="M44 47q5-3 10 0M66 47q5-3 10 0" stroke="#4b4545"/><path d="M60 57l-3 8q3 2 6 0" stroke="#99633f"/><path d="M54 74q6 2 12 0" stroke="#5c221d"/></g>
  <path d="M41 58h16q-1 7-8 7t-8-7zM63 58h16q-1 7-8 7t-8-7zM57 58h6" fill="none" stroke="#2b2428" stroke-width="1.4"/>
</svg>
