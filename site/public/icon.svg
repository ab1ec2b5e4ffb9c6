<svg xmlns="http://www.w3.org/2000/svg" viewBox="0 0 32 32">
  <rect x="1" y="1" width="30" height="30" rx="8" fill="#ff9142"/>
  <rect x="5" y="6" width="22" height="17" rx="6" fill="#1b2348"/>
  <path d="M11 11v2m10-2v2m-8 5q3 3 6 0" fill="none" stroke="#b9fff0" stroke-width="2.5" stroke-linecap="round"/>
</svg>
