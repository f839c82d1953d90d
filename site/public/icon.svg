<svg xmlns="http://www.w3.org/2000/svg" viewBox="0 0 32 32">
  <rect width="32" height="32" rx="8" fill="#3b5bdb"/>
  <path d="M5 16h22M10 10v12M16 16l11-7M16 16l11 7" fill="none" stroke="#fff" stroke-width="2.4" stroke-linecap="round"/>
</svg>
