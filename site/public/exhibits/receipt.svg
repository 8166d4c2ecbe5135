<svg xmlns="http://www.w3.org/2000/svg" viewBox="0 0 400 300" width="800" height="600">
  <filter id="shadow"><feDropShadow dy="3" dx="0" stdDeviation="3" flood-opacity=".35"/></filter>
  <path d="M100 10h200v272l-5 5-5-5l-5 5-5-5l-5 5-5-5l-5 5-5-5l-5 5-5-5l-5 5-5-5l-5 5-5-5l-5 5-5-5l-5 5-5-5l-5 5-5-5l-5 5-5-5l-5 5-5-5l-5 5-5-5l-5 5-5-5l-5 5-5-5l-5 5-5-5l-5 5-5-5l-5 5-5-5l-5 5-5-5l-5 5-5-5z" fill="#fbfaf6" filter="url(#shadow)"/>
  <g font-family="'Courier New', 'Liberation Mono', monospace" font-size="12" fill="#2b2b33">
    <g text-anchor="middle">
      <text x="200" y="42" font-size="21" font-weight="bold">HALLORAN’S</text>
      <text x="200" y="59">HOME GOODS</text>
      <text x="200" y="268">SLEEP WELL!</text>
    </g>
    <text x="114" y="86">OCT 24</text>
    <text x="114" y="116">MATTRESS, FULL</text>
    <text x="114" y="133">BEDDING SET</text>
    <text x="114" y="150">TAX 8%</text>
    <text x="114" y="182" font-size="15" font-weight="bold">TOTAL</text>
    <text x="114" y="200">DEBIT</text>
    <g text-anchor="end">
      <text x="286" y="86">CLERK: JH</text>
      <text x="286" y="116">385.00</text>
      <text x="286" y="133">65.00</text>
      <text x="286" y="150">36.00</text>
      <text x="286" y="182" font-size="15" font-weight="bold">$486.00</text>
      <text x="286" y="200">N TAVARES</text>
    </g>
  </g>
  <path d="M114 97h172M114 162h172" stroke="#2b2b33" stroke-dasharray="4 3"/>
  <path d="M132 232h136" stroke="#2b2b33" stroke-width="30" stroke-dasharray="2 2 4 1 1 3 3 2 1 1 5 2 1"/>
</svg>
