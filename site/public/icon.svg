<svg xmlns="http://www.w3.org/2000/svg" viewBox="0 0 32 32">
  <rect width="32" height="32" rx="7" fill="#1f5a54"/>
  <path d="M32 18H15V0" fill="none" stroke="#ffc933" stroke-width="3"/>
  <path d="M7 10l16 16" stroke="#d7f1fc" stroke-width="4" stroke-linecap="round"/>
  <circle cx="8" cy="24" r="4" fill="#f0523c"/>
</svg>
