<svg xmlns="http://www.w3.org/2000/svg" viewBox="0 0 32 32">
  <circle cx="16" cy="16" r="16" fill="#4f8a45"/>
  <ellipse cx="16" cy="16" rx="12" ry="9" fill="#f6c957"/>
  <ellipse cx="16" cy="16" rx="2.5" ry="8" fill="#10211f"/>
</svg>
