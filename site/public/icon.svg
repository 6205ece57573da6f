<svg xmlns="http://www.w3.org/2000/svg" viewBox="0 0 32 32">
  <rect width="32" height="32" rx="7" fill="#b0431c"/>
  <path d="M16 14v13M11 9a6 6 0 0 0 0 8M21 9a6 6 0 0 1 0 8M7 6a11 11 0 0 0 0 14M25 6a11 11 0 0 1 0 14" fill="none" stroke="#ffd24d" stroke-width="2.4" stroke-linecap="round"/>
</svg>
