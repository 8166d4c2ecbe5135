<svg xmlns="http://www.w3.org/2000/svg" viewBox="0 0 400 300" width="800" height="600">
  <filter id="shadow"><feDropShadow dy="3" dx="0" stdDeviation="3" flood-opacity=".35"/></filter>
  <rect x="62" y="10" width="276" height="278" fill="#fffefa" filter="url(#shadow)"/>
  <path d="M62 103h276M62 196h276" stroke="#000" stroke-opacity=".06" stroke-width="1.5"/>
  <g font-family="'Times New Roman', 'Liberation Serif', serif" font-size="13" fill="#26221e">
    <text x="316" y="38" text-anchor="end">14 Alder Court, Apt. 3B</text>
    <text x="316" y="54" text-anchor="end">October 12</text>
    <text x="84" y="84">Dear Mr. Crane,</text>
    <text x="84" y="112">Water comes through my bedroom ceiling</text>
    <text x="84" y="129">whenever it rains, and mold is now</text>
    <text x="84" y="146">growing directly over my bed.</text>
    <text x="84" y="172">Please repair the roof and the ceiling</text>
    <text x="84" y="189">within fourteen days.</text>
    <text x="84" y="218">Sincerely,</text>
    <text x="84" y="272">Noemi Tavares</text>
  </g>
  <path d="M86 252l8-24 7 22 8-24m2 18c-6 8 8 9 5 0 8 8 16-4 9-1s3 12 9 0l2 7 5-7 2 7 6-6 3 5m8-18l26-5m-13 3l-5 24m12-9c-8 6 2 9 3 0 2 10 6 2 8-1l3 7 6-8c0 12 8 6 10 0 2 10 10 8 14 0 4 8-2 10 16 4" fill="none" stroke="#24418f" stroke-width="1.5" stroke-linecap="round" stroke-linejoin="round"/>
</svg>
