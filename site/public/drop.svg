<svg xmlns="http://www.w3.org/2000/svg" viewBox="0 0 32 32">
  <path d="M16 1C13 8 5 14 5 20a11 11 0 0 0 22 0C27 14 19 8 16 1Z" fill="#f2a818"/>
  <ellipse cx="11" cy="20" rx="1.8" ry="4" fill="#fff3c4"/>
</svg>
