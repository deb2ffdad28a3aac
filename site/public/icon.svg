<svg xmlns="http://www.w3.org/2000/svg" viewBox="0 0 32 32">
  <rect width="32" height="32" rx="7" fill="#0a5239"/>
  <path d="M12 6 6 26M20 6l6 20" stroke="#fff" stroke-width="2.5" stroke-linecap="round"/>
  <path d="M16 6v21" stroke="#f2bd4b" stroke-width="2.5" stroke-dasharray="5 3"/>
</svg>
