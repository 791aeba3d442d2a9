<svg xmlns="http://www.w3.org/2000/svg" viewBox="0 0 32 32">
  <rect width="32" height="32" rx="7" fill="#252039"/>
  <path d="M18 4 8 18h7l-1 10 10-14h-7z" fill="#ffd166"/>
</svg>
