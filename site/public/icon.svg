<svg xmlns="http://www.w3.org/2000/svg" viewBox="-100 -100 200 200">
  <rect x="-100" y="-100" width="200" height="200" rx="40" fill="#1c574f"/>
  <path fill="#f5c033" d="M0-76 21-23 78-19 34 17 48 72 0 42-48 72-34 17-78-19-21-23Z"/>
</svg>
