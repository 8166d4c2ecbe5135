<svg xmlns="http://www.w3.org/2000/svg" viewBox="0 0 1200 220" width="1200" height="220">
  <defs>
    <pattern id="panels" y="116" width="75" height="104" patternUnits="userSpaceOnUse">
      <rect width="75" height="104" fill="#a9794c"/>
      <rect x="9" y="14" width="57" height="78" rx="2" fill="#9d6e43" stroke="#8a5d37" stroke-width="2"/>
    </pattern>
    <g id="window">
      <path d="M0 104V44a36 36 0 0 1 72 0v60z" fill="#bcd6de"/>
      <path d="M2 104V76h14V62h16v22h12V70h26v34z" fill="#9bb8c3"/>
      <path d="M14 34l-3 10M28 22l-3 10M48 30l-3 10M60 56l-3 10M22 84l-3 10" stroke="#fff" stroke-opacity=".8"/>
      <path d="M0 104V44a36 36 0 0 1 72 0v60zM36 8v96M0 50h72" fill="none" stroke="#f8f1df" stroke-width="4"/>
    </g>
  </defs>
  <rect width="1200" height="220" fill="#e2d5b6"/>
  <rect y="116" width="1200" height="104" fill="url(#panels)"/>
  <rect y="112" width="1200" height="7" fill="#7b5030"/>
  <use href="#window" x="70"/><use href="#window" x="254"/><use href="#window" x="874"/><use href="#window" x="1058"/>
  <rect x="486" width="228" height="220" fill="#6d4529"/>
  <rect x="498" width="204" height="220" fill="#2b5244"/>
  <circle cx="600" cy="70" r="58" fill="#376554" stroke="#d9b558" stroke-width="3"/>
  <circle cx="600" cy="70" r="50" fill="none" stroke="#d9b558" stroke-width="4" stroke-dasharray="1.5 6.35"/>
</svg>
