<svg xmlns="http://www.w3.org/2000/svg" viewBox="0 0 32 32" fill="none" stroke-width="3.4">
  <rect width="32" height="32" rx="7" fill="#2b3350"/>
  <path d="M4 23a12 12 0 0 1 24 0" stroke="#e35861" stroke-dasharray="21 6 20"/>
  <path d="M7.3 23a8.7 8.7 0 0 1 17.4 0" stroke="#ffdb7b"/>
  <path d="M10.6 23a5.4 5.4 0 0 1 10.8 0" stroke="#369cc7"/>
</svg>
