<svg xmlns="http://www.w3.org/2000/svg" viewBox="0 0 32 32">
  <rect width="32" height="32" rx="7" fill="#17152f"/>
  <path d="M6 32V9h8v23M18 32V4h8v28" fill="#5b5598"/>
  <path d="M0 27c9 0 8-12 16-12s7 12 16 12" fill="none" stroke="#ffcf4a" stroke-width="3"/>
  <rect x="10" y="8" width="12" height="8" rx="3" fill="#e5383b"/>
</svg>
