<svg xmlns="http://www.w3.org/2000/svg" viewBox="0 0 32 32">
  <path d="M9 13 3 9M8 19H2M9 24l-5 5M23 13l6-4M24 19h6M23 24l5 5M14 5l-3-3M18 5l3-3" stroke="#c9a24e" stroke-width="2" stroke-linecap="round"/>
  <circle cx="16" cy="8" r="4.5" fill="#c9a24e"/>
  <rect x="7" y="9" width="18" height="22" rx="9" fill="#00917a"/>
  <circle cx="16" cy="20" r="5.5" fill="none" stroke="#f0d896" stroke-width="3" stroke-dasharray="2.16"/>
  <circle cx="16" cy="20" r="3.2" fill="none" stroke="#f0d896" stroke-width="2.6"/>
</svg>
