<svg xmlns="http://www.w3.org/2000/svg" viewBox="-16 -16 32 32">
  <circle r="14.5" fill="#12202a" stroke="#e2b659" stroke-width="3"/>
  <path d="M -10 -10 L 10 10 M 10 -10 L -10 10" stroke="#d5f4fa" stroke-width="2.5"/>
  <circle cx="8" r="4" fill="#ff7a6b"/>
</svg>
