<svg xmlns="http://www.w3.org/2000/svg" viewBox="0 0 32 32">
  <circle cx="16" cy="16" r="16" fill="#2456c4"/>
  <path d="M16 7a4.5 4.5 0 1 0 .01 0zM8 25a8 8 0 0 1 16 0z" fill="#fff"/>
</svg>
