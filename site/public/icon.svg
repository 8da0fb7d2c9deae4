<svg xmlns="http://www.w3.org/2000/svg" viewBox="0 0 32 32">
  <rect width="32" height="32" rx="7" fill="#14323b"/>
  <rect x="11" y="7" width="14" height="5" rx="1" fill="#ecb445"/>
  <rect x="6" y="14" width="15" height="5" rx="1" fill="#f0705a"/>
  <rect x="6" y="21" width="20" height="5" rx="1" fill="#6497a6"/>
</svg>
