<svg xmlns="http://www.w3.org/2000/svg" viewBox="0 0 32 32">
  <circle cx="16" cy="16" r="16" fill="#ffc764"/>
  <text x="16" y="22" fill="#17152e" font-family="sans-serif" font-size="20" font-weight="bold" text-anchor="middle">Ą</text>
</svg>
