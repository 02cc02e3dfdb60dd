<svg xmlns="http://www.w3.org/2000/svg" viewBox="0 0 360 180" fill="none" stroke-linecap="round" stroke-linejoin="round">
  <ellipse cx="180" cy="168" rx="172" ry="7" fill="#b8501e" opacity=".14"/>
  <g transform="rotate(-4 180 90)">
    <path d="M100 116v11M260 116v11" stroke="#7a4a2b" stroke-width="7"/>
    <rect x="92" y="42" width="176" height="60" rx="16" fill="#b8501e"/>
    <rect x="104" y="52" width="73" height="38" rx="10" fill="#d9773f"/>
    <rect x="183" y="52" width="73" height="38" rx="10" fill="#d9773f"/>
    <rect x="114" y="62" width="30" height="28" rx="7" fill="#f2c879" transform="rotate(-12 129 76)"/>
    <rect x="88" y="88" width="184" height="30" rx="9" fill="#e58f57"/>
    <rect x="76" y="70" width="26" height="48" rx="12" fill="#a2431a"/>
    <rect x="258" y="70" width="26" height="48" rx="12" fill="#a2431a"/>
  </g>
  <circle cx="44" cy="46" r="14" fill="#e0a57c"/>
  <path d="M40 112l-9 25-12 24M44 112l12 24-2 26" stroke="#56677a" stroke-width="12"/>
  <path d="M43 76l-1 32" stroke="#2f8572" stroke-width="26"/>
  <path d="M47 80l13 33 26 13" stroke="#e0a57c" stroke-width="9"/>
  <circle cx="314" cy="36" r="14" fill="#94603f"/>
  <path d="M316 108l-13 26 1 28M320 108l8 27 13 26" stroke="#56677a" stroke-width="12"/>
  <path d="M316 66l2 38" stroke="#e2ae43" stroke-width="26"/>
  <path d="M312 70l-11 31-24 12" stroke="#94603f" stroke-width="9"/>
</svg>
