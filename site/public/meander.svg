<svg xmlns="http://www.w3.org/2000/svg" viewBox="0 0 20 18" width="20" height="18">
  <path d="M0 17H20M3 17V1H19V13H7V5H15V9H10" fill="none" stroke="#b8642e" stroke-width="2"/>
</svg>
