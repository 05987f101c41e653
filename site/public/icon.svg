<svg xmlns="http://www.w3.org/2000/svg" viewBox="0 0 32 32">
  <rect width="32" height="32" rx="7" fill="#17402a"/>
  <path d="M5 6h6v16l-3-3-3 3z" fill="#e5483f"/>
  <path d="M13 6h6v21l-3-3-3 3z" fill="#f7cf2e"/>
  <path d="M21 6h6v16l-3-3-3 3z" fill="#4d8ff0"/>
</svg>
