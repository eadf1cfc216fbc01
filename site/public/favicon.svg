<svg xmlns="http://www.w3.org/2000/svg" viewBox="0 0 32 32">
  <rect x="9" y="8" width="21" height="23" rx="2" fill="#f3a9bd"/>
  <rect x="5.5" y="4.5" width="21" height="23" rx="2" fill="#f2d95c"/>
  <rect x="2" y="1" width="21" height="23" rx="2" fill="#fffdf5" stroke="#4d4841"/>
  <circle cx="12.5" cy="12.5" r="6" fill="none" stroke="#5b2fa8" stroke-width="3"/>
</svg>
