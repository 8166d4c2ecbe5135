<svg xmlns="http://www.w3.org/2000/svg" viewBox="0 0 400 300" width="800" height="600">
  <filter id="shadow"><feDropShadow dy="3" dx="0" stdDeviation="3" flood-opacity=".35"/></filter>
  <filter id="scrawl">
    <feTurbulence type="fractalNoise" baseFrequency=".05" seed="4"/>
    <feDisplacementMap in="SourceGraphic" scale="5" xChannelSelector="R" yChannelSelector="G"/>
  </filter>
  <path d="M64 26h272v246l-24 7-30-5-26 8-38-6-30 7-42-8-34 6-26-6-22 4z" fill="#f9efb4" filter="url(#shadow)"/>
  <path d="M64 78h272M64 112h272M64 146h272M64 180h272M64 214h272M64 248h272" stroke="#9db8c4" stroke-opacity=".7"/>
  <path d="M92 26v249" stroke="#d98b80"/>
  <path d="M160 10l84 4-2 28-84-4z" fill="#e6dfcb" opacity=".85"/>
  <g font-family="'Segoe Print', 'Bradley Hand', 'Comic Sans MS', 'DejaVu Serif', cursive" font-style="italic" font-size="20" fill="#14703c" filter="url(#scrawl)" transform="rotate(-1.5 200 150)">
    <text x="102" y="73">3B —</text>
    <text x="102" y="107" textLength="216" lengthAdjust="spacingAndGlyphs">Got your letter about</text>
    <text x="102" y="141" textLength="208" lengthAdjust="spacingAndGlyphs">the leak. I am NOT</text>
    <text x="102" y="175" textLength="200" lengthAdjust="spacingAndGlyphs">paying for a roof.</text>
    <text x="102" y="209" textLength="150" lengthAdjust="spacingAndGlyphs">Move the bed.</text>
    <text x="190" y="245">— V.C.</text>
  </g>
</svg>
