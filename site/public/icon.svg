<svg xmlns="http://www.w3.org/2000/svg" viewBox="0 0 38 38">
  <rect width="38" height="38" rx="9" fill="#123a5e"/>
  <g stroke-linecap="round">
    <path d="M14.5 10h0M23.5 10h0M14.5 19h0" stroke="#f5a623" stroke-width="6.5"/>
    <path d="M23.5 19h0M14.5 28h0M23.5 28h0" stroke="#6f9bc2" stroke-width="2.5"/>
  </g>
</svg>
