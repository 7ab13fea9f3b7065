<svg xmlns="http://www.w3.org/2000/svg" viewBox="0 0 24 24">
  <path d="M18 6.5l5.5 1.5-5.5 2.5z" fill="#f0803c"/>
  <path d="M1 10q4 4 10 2a5.3 5.3 0 1 1 7 0q3 2 2 5.5t-9 3.5-10-11z" fill="#ffc933"/>
  <circle cx="16" cy="6.8" r="1" fill="#33261f"/>
</svg>
