<svg xmlns="http://www.w3.org/2000/svg" viewBox="0 0 32 32" fill="none" stroke-width="2.5">
  <rect width="32" height="32" rx="6" fill="#262838"/>
  <path d="M5 5h9v9H5z" stroke="#ff9ec7"/>
  <path d="M18 5h9v9h-9z" stroke="#86dcff"/>
  <path d="M11.5 18h9v9h-9z" stroke="#ffe98a"/>
</svg>
