<svg xmlns="http://www.w3.org/2000/svg" viewBox="0 0 32 32">
  <rect width="32" height="32" rx="7" fill="#1d3b2c"/>
  <path d="M16 27Q12 17 4 13q9 1 11 9-1-10 1-18 2 8 1 18 2-8 11-9-8 4-12 14" fill="#c5dd8f"/>
</svg>
