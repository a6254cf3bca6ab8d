<svg xmlns="http://www.w3.org/2000/svg" viewBox="0 0 32 32">
  <rect width="32" height="32" rx="6" fill="#181a28"/>
  <path d="M4 22 13 5l8 19z" fill="#eda860"/>
  <path d="m12 28 3-17 13 5z" fill="#eda860" style="mix-blend-mode: screen"/>
</svg>
