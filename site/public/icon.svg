<svg xmlns="http://www.w3.org/2000/svg" viewBox="0 0 32 32">
  <circle cx="16" cy="16" r="16" fill="#a83e2c"/>
  <g fill="none" stroke="#f7f1e7" stroke-linecap="round">
    <circle cx="16" cy="16" r="12" stroke-width="1.3" stroke-dasharray="3.2 3.08"/>
    <path d="M12 12L20 20M20 12L12 20" stroke-width="1.5"/>
    <path d="M12 12h0M20 12h0M12 20h0M20 20h0" stroke-width="4"/>
  </g>
</svg>
