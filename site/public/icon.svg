<svg xmlns="http://www.w3.org/2000/svg" viewBox="0 0 32 32">
  <rect width="32" height="32" rx="8" fill="#3f7d3a"/>
  <path d="M16 5c3 5 8 9 8 14a8 8 0 0 1-16 0c0-5 5-9 8-14z" fill="#bfe3ff"/>
</svg>
