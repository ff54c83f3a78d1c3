<svg xmlns="http://www.w3.org/2000/svg" viewBox="0 0 32 32">
  <rect width="32" height="32" rx="7" fill="#0e474d"/>
  <path d="M6 10q5-5 10 0t10 0M6 16q5-5 10 0t10 0M6 22q5-5 10 0t10 0" fill="none" stroke="#dcb765" stroke-width="2.5" stroke-linecap="round"/>
</svg>
