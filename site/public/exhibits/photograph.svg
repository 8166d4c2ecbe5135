<svg xmlns="http://www.w3.org/2000/svg" viewBox="0 0 400 300" width="800" height="600">
  <filter id="shadow"><feDropShadow dy="3" dx="0" stdDeviation="3" flood-opacity=".35"/></filter>
  <filter id="seep" x="-30%" y="-40%" width="160%" height="180%">
    <feTurbulence type="fractalNoise" baseFrequency=".028" numOctaves="4" seed="7"/>
    <feDisplacementMap in="SourceGraphic" scale="38" xChannelSelector="R" yChannelSelector="G"/>
  </filter>
  <filter id="mold" x="-50%" y="-90%" width="200%" height="280%">
    <feGaussianBlur stdDeviation="7" result="patch"/>
    <feTurbulence type="fractalNoise" baseFrequency=".24" numOctaves="3" seed="3"/>
    <feColorMatrix values="0 0 0 0 0  0 0 0 0 0  0 0 0 0 0  12 0 0 0 -5.2"/>
    <feComposite in="patch" operator="in"/>
  </filter>
  <radialGradient id="flash" r=".75"><stop offset=".45" stop-opacity="0"/><stop offset="1" stop-opacity=".4"/></radialGradient>
  <clipPath id="print"><rect x="32" y="28" width="336" height="242"/></clipPath>
  <rect x="20" y="16" width="360" height="266" fill="#fffefa" filter="url(#shadow)"/>
  <g clip-path="url(#print)">
    <rect width="400" height="300" fill="#ebe5d6"/>
    <path d="M20 160l150 42v90H20z" fill="#a9bdb7"/>
    <path d="M170 202l210-46v136H170z" fill="#bfd0c9"/>
    <path d="M20 160l150 42 210-46" fill="none" stroke="#f8f4e9" stroke-width="6"/>
    <path d="M268 212l76-14v90h-76zM306 205v80" fill="#e5f0f6" stroke="#fbf8ef" stroke-width="5"/>
    <g filter="url(#seep)" fill="#a8742f" fill-opacity=".27" stroke="#7d4f1c" stroke-opacity=".55" stroke-width="1.6">
      <ellipse cx="160" cy="128" rx="100" ry="58"/><ellipse cx="158" cy="134" rx="70" ry="40"/><ellipse cx="160" cy="136" rx="38" ry="22"/>
    </g>
    <g filter="url(#mold)" fill="#1a2114"><ellipse cx="134" cy="150" rx="52" ry="22"/><ellipse cx="200" cy="160" rx="36" ry="18"/><ellipse cx="176" cy="106" rx="26" ry="11"/></g>
    <path d="M116 116l22 10 10-3 14 12 20-5 22 9" fill="none" stroke="#38260f" stroke-width="1.8"/>
    <path d="M146 198v46M158 201v66M182 202v38M196 199v58" stroke="#7d5a2a" stroke-opacity=".28" stroke-width="5" stroke-linecap="round"/>
    <path d="M162 138q7 12 0 13-7-1 0-13zM162 214q7 12 0 13-7-1 0-13z" fill="#e3f3fa" stroke="#7aa3b5" stroke-width=".7"/>
    <ellipse cx="304" cy="68" rx="31" ry="10" fill="#a58643"/>
    <path d="M276 70q28 10 56 0-4 26-28 26t-28-26z" fill="#fff9e2"/>
    <rect x="32" y="28" width="336" height="242" fill="url(#flash)"/>
  </g>
</svg>
