<svg xmlns="http://www.w3.org/2000/svg" viewBox="0 0 120 190" width="120" height="190">
  <path d="M6 190v-62q0-24 26-30l18-6h20l18 6q26 6 26 30v62z" fill="#56744f"/>
  <path d="M50 76h20v19q-10 12-20 0z" fill="#70442b"/>
  <path d="M46 92l14 8 14-8 3 4-17 42-17-42z" fill="#dfe8f0"/><path d="M60 103l-11-5v11l22-11v11z" fill="#a8382e"/><path d="M60 138v52" stroke="#3e5739" stroke-width="2"/><path d="M76 117l14-2 2 13H77z" fill="#fffdf5"/><path d="M75 125h18v14H75z" fill="#476342"/>
  <path d="M25 132v58M95 132v58" stroke="#000" stroke-opacity=".16" stroke-width="2"/>
  <g fill="#70442b"><ellipse cx="35" cy="58" rx="4.5" ry="7"/><ellipse cx="85" cy="58" rx="4.5" ry="7"/></g>
  <path d="M36 48q0-28 24-28t24 28v10q0 28-24 28T36 58z" fill="#8d5a3b"/>
  <path d="M35 54q-5-18 7-27-3 12-3 27zM85 54q5-18-7-27 3 12 3 27z" fill="#e2ded6"/>
  <g fill="#d6574a" opacity=".16"><circle cx="45" cy="66" r="5"/><circle cx="75" cy="66" r="5"/></g>
  <g fill="#1f1613"><ellipse cx="49.5" cy="55" rx="2.2" ry="2.7"/><ellipse cx="70.5" cy="55" rx="2.2" ry="2.7"/></g>
  <g fill="none" stroke-linecap="round" stroke-width="2.2"><path d="M44 47q5-3 10 0M66 47q5-3 10 0" stroke="#e2ded6"/><path d="M60 57l-3 8q3 2 6 0" stroke="#70442b"/><path d="M54 76q6 3 12 0" stroke="#5c221d"/></g>
  <path d="M49 73q4-7 11-4 7-3 11 4-11-1-22 0z" fill="#e2ded6"/><g fill="none" stroke="#e3bd62" stroke-width="1.5"><circle cx="49" cy="56" r="7.5"/><circle cx="71" cy="56" r="7.5"/><path d="M56 55q4-2 8 0"/></g>
</svg>
