<svg xmlns="http://www.w3.org/2000/svg" viewBox="-23 -23 46 46" stroke="#3d2c1e" stroke-width="2">
  <circle r="21" fill="#46505c"/>
  <circle r="15" fill="#f1ede2"/>
  <path d="M8 -19.4 A21 21 0 0 1 8 19.4 L6 14 A15 15 0 0 0 6 -14Z" fill="#d9ae45"/>
  <circle r="5" fill="#62c46b"/>
</svg>
