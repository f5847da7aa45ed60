<svg xmlns="http://www.w3.org/2000/svg" viewBox="0 0 32 32">
  <rect width="32" height="32" rx="7" fill="#0e4059"/>
  <path d="M16 30V21L9 15 4 13M9 15 9 7M16 21 21 14 18 5M21 14 28 10" fill="none" stroke="#ffd166" stroke-width="2.6" stroke-linecap="round" stroke-linejoin="round"/>
</svg>
