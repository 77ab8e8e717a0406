<svg xmlns="http://www.w3.org/2000/svg" viewBox="-60 -60 120 120">
  <clipPath id="plate"><circle r="54"/></clipPath>
  <circle r="60" fill="#d9803f"/>
  <circle r="55" fill="none" stroke="#1d1410" stroke-width="2"/>
  <g clip-path="url(#plate)" stroke-linecap="round">
    <g id="half">
      <path d="M12-24C28-24 33-32 28-46C46-32 40-12 16-12Z" fill="#fbf1dc" stroke="#1d1410" stroke-width="2" stroke-linejoin="round"/>
      <path d="M-1-28C12-29 22-22 22-10C30-13 39-10 43-4C37 3 28 3 22-1C22 8 19 14 18 20C22 32 40 34 48 44V60H-1Z" fill="#1d1410"/>
      <path d="M26-5Q32-7 36-4M2-21q5-3 6 2t-4 3M6-10Q12-14 17-11" fill="none" stroke="#d9803f" stroke-width="1.6"/>
      <circle cx="11" cy="-1" r="7.5" fill="none" stroke="#f0c06a" stroke-width="1.6"/>
      <path d="M0-2Q2-3 3.5-1.5" fill="none" stroke="#f0c06a" stroke-width="1.6"/>
      <path d="M6-1Q11-6 16-1Q11 3 6-1Z" fill="#fbf1dc"/>
      <circle cx="10.5" cy="-1.2" r="2" fill="#1d1410"/>
      <path d="M0 45L12 39V51Z" fill="#b8322a"/>
    </g>
    <use href="#half" transform="scale(-1 1)"/>
    <ellipse cy="21" rx="16" ry="11.5" fill="#e9b27c"/>
    <path d="M-8 17l2 2M8 17l-2 2" stroke="#1d1410" stroke-width="4"/>
    <path d="M-7 26Q0 30 7 26" fill="none" stroke="#1d1410" stroke-width="1.6"/>
    <circle cy="45" r="2.8" fill="#d9534a"/>
  </g>
</svg>
