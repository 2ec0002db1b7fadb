<svg xmlns="http://www.w3.org/2000/svg" viewBox="0 0 32 32">
  <rect width="32" height="32" rx="6" fill="#1d6590"/>
  <path d="M30 20c-4-6-12-6-20-1l-7-5 2 6-2 6 7-4c8 5 16 4 20-2z" fill="#ff8f45"/>
  <path d="M21 19C20 10 15 5 7 4c0 7 3 13 8 16z" fill="#fde7b5"/>
  <circle cx="25" cy="19" r="1.3" fill="#1b1f3b"/>
</svg>
