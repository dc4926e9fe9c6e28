<svg xmlns="http://www.w3.org/2000/svg" viewBox="0 0 32 32" fill="none">
  <rect width="32" height="32" rx="7" fill="#2c6e61"/>
  <path d="M9 3v14q0 10 9 10t8-8t-8-5q-2 2 0 5" stroke="#ffd02e" stroke-width="5" stroke-dasharray="3 1"/>
</svg>
