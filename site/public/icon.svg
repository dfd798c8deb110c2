<svg xmlns="http://www.w3.org/2000/svg" viewBox="0 0 32 32">
  <rect width="32" height="32" rx="7" fill="#094a7a"/>
  <path d="M16 4 6 18M16 4v20M16 4l10 14" stroke="#e6f8ff" stroke-width="1.5"/>
  <path d="M5 19q11 13 22 0" fill="none" stroke="#ffd24d" stroke-width="3.5" stroke-linecap="round"/>
</svg>
