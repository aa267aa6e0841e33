<svg xmlns="http://www.w3.org/2000/svg" viewBox="0 0 32 32">
  <rect width="32" height="32" rx="7" fill="#ffe066"/>
  <path d="M7 10h18M7 16h11M7 22h15" stroke="#2b2200" stroke-width="3" stroke-linecap="round"/>
</svg>
