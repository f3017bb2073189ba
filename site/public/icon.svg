<svg xmlns="http://www.w3.org/2000/svg" viewBox="0 0 32 32">
  <rect width="32" height="32" rx="7" fill="#15132b"/>
  <circle cx="7" cy="7" r="4" fill="#ffc24b"/>
  <circle cx="16" cy="7" r="4" fill="#4fd6c8"/>
  <circle cx="25" cy="7" r="4" fill="#ff8fb8"/>
  <path d="M15 13h2v8h2l3 9h-12l3 -9h2z" fill="#e9c46a"/>
</svg>
