<svg xmlns="http://www.w3.org/2000/svg" viewBox="0 0 32 32">
  <rect width="32" height="32" rx="7" fill="#245552"/>
  <path d="M6 15 8 3l7 9z" fill="#94562b"/>
  <circle cx="12" cy="18" r="8" fill="#d9852f"/>
  <path d="m18 19 8 2" stroke="#fffaf0" stroke-width="7" stroke-linecap="round"/>
  <circle cx="28" cy="20" r="2.4" fill="#201a18"/>
  <circle cx="14" cy="15" r="1.5" fill="#201a18"/>
</svg>
