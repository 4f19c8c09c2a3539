<svg xmlns="http://www.w3.org/2000/svg" viewBox="0 0 32 32">
  <rect width="32" height="32" rx="7" fill="#7fd8cf"/>
  <path d="M3 10l6 4 7-2c1-7 10-7 10-1l4 1-4 1c2 15-17 17-23-3z" fill="#38363c"/>
  <path d="M26 14c0 4-1 6-3 8-5-1-6-8 3-8z" fill="#fff"/>
  <circle cx="22.5" cy="10.5" r="1" fill="#fff"/>
</svg>
