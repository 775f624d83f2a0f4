<svg xmlns="http://www.w3.org/2000/svg" viewBox="0 0 32 32" fill="none" stroke-width="2.4" stroke-linecap="round" stroke-linejoin="round">
  <rect width="32" height="32" rx="7" fill="#fffdf7"/>
  <path stroke="#dd4b39" d="M15 5q-4-2-6 2"/>
  <g stroke="#2c2a33"><circle cx="18.5" cy="7" r="3.2"/><path d="M17 11l-2 8 6 2v7M15 19l-3 5H6M9 16l2-3h5l4 3 5-3"/></g>
</svg>
