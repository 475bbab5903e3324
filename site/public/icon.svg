<svg xmlns="http://www.w3.org/2000/svg" viewBox="0 0 32 32">
  <rect width="32" height="32" rx="7" fill="#22593f"/>
  <g fill="#fbf3dc">
    <circle cx="7" cy="15" r="3"/><circle cx="12.5" cy="9" r="3"/><circle cx="19.5" cy="9" r="3"/><circle cx="25" cy="15" r="3"/>
    <path d="M 9 23 q 7 -15 14 0 q 1 5 -7 3 q -8 2 -7 -3 z"/>
  </g>
</svg>
