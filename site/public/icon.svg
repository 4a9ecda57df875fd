<svg xmlns="http://www.w3.org/2000/svg" viewBox="0 0 32 32">
  <rect width="32" height="32" rx="7" fill="#14263f"/>
  <path d="M16 6v20M7.3 11l17.4 10M7.3 21l17.4-10" stroke="#ffb020" stroke-width="3" stroke-linecap="round"/>
</svg>
