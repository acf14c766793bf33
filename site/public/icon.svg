<svg xmlns="http://www.w3.org/2000/svg" viewBox="0 0 32 32">
  <rect width="32" height="32" rx="7" fill="#efcd8e"/>
  <path d="M16 4C21 11 25 15 25 20A9 8 0 0 1 7 20C7 15 11 11 16 4Z" fill="#43b9c4" stroke="#1a6fa6" stroke-width="2"/>
</svg>
