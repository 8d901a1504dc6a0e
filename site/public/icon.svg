<svg xmlns="http://www.w3.org/2000/svg" viewBox="0 0 32 32">
  <rect width="32" height="32" rx="7" fill="#b93a2d"/>
  <path d="M4 25L14 7L19 16L22 12L28 25Z" fill="#faf4e6"/>
</svg>
