<svg xmlns="http://www.w3.org/2000/svg" viewBox="0 0 32 32">
  <rect width="32" height="32" rx="7" fill="#081423"/>
  <path d="M6 16a10 11 0 0 1 20 0z" fill="#7df3e1"/>
  <path d="M10 18q-2 4 0 8M16 18q2 5 0 10M22 18q-2 4 0 8" fill="none" stroke="#7df3e1" stroke-width="2" stroke-linecap="round"/>
</svg>
