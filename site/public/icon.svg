<svg xmlns="http://www.w3.org/2000/svg" viewBox="0 0 32 32" fill="none" stroke-linecap="round">
  <rect width="32" height="32" rx="8" fill="#faf1dc"/>
  <path d="M24 26C24 16 8 16 8 6" stroke="#2fa4e7" stroke-width="5"/>
  <path d="M8 26C8 16 24 16 24 6" stroke="#faf1dc" stroke-width="9"/>
  <path d="M8 26C8 16 24 16 24 6" stroke="#d63c32" stroke-width="5"/>
</svg>
