<svg xmlns="http://www.w3.org/2000/svg" viewBox="0 0 32 32" stroke-linecap="round" stroke-width="3">
  <rect x="1.5" y="1.5" width="29" height="29" rx="4" fill="#22302c" stroke="#a8713d"/>
  <path d="M9 9h14M9 16h14M9 23h10" stroke="#f4f1e6"/>
  <path d="M6 19l20-6" stroke="#ff9488"/>
</svg>
