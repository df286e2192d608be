<svg xmlns="http://www.w3.org/2000/svg" viewBox="0 0 32 32">
  <rect x="26" y="12" width="6" height="8" rx="2" fill="#c98a1b"/>
  <circle cx="14" cy="16" r="12.5" fill="#fffaf0" stroke="#f2b93b" stroke-width="3"/>
  <path d="M10 13v1m8-1v1m-9 5q5 5 10 0" fill="none" stroke="#27313f" stroke-width="2.4" stroke-linecap="round"/>
</svg>
