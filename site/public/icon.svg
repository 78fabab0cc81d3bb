<svg xmlns="http://www.w3.org/2000/svg" viewBox="0 0 32 32">
  <path d="M3 3l26 26M29 3L3 29" stroke="#8a5a33" stroke-width="2.5" stroke-linecap="round"/>
  <circle cx="16" cy="16" r="11" fill="#b23a55"/>
  <path d="M7 11q10 0 17 12M6 17q8 0 13 9M12 6q9 2 14 11" fill="none" stroke="#f7c6cf" stroke-width="1.5"/>
</svg>
