<svg xmlns="http://www.w3.org/2000/svg" viewBox="0 0 32 32">
  <rect width="32" height="32" rx="7" fill="#1f5f8b"/>
  <path d="M5 26 16 15l11 11" fill="none" stroke="#fff" stroke-width="3" stroke-linecap="round" stroke-linejoin="round"/>
  <g fill="#b5ecff"><circle cx="8" cy="13" r="2.2"/><circle cx="16" cy="7" r="2.2"/><circle cx="24" cy="12" r="2.2"/></g>
</svg>
