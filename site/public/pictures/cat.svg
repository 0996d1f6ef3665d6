<svg xmlns="http://www.w3.org/2000/svg" viewBox="0 0 240 360">
  <rect width="240" height="360" fill="#e9b23c"/>
  <circle cx="120" cy="150" r="104" fill="#f3c960"/>
  <path d="M0 300h240v60H0z" fill="#b8452f"/>
  <path d="M0 318h240M0 342h240" fill="none" stroke="#fbf1dc" stroke-width="4" stroke-linecap="round" stroke-linejoin="round" stroke-dasharray="2 12"/>
  <path d="M160 300c58 4 56-50 40-74q-12-24 10-34" fill="none" stroke="#22202b" stroke-width="17" stroke-linecap="round" stroke-linejoin="round"/>
  <path d="M62 312c-22-60 8-108 24-150h66c18 42 50 90 26 150z" fill="#22202b"/>
  <path d="M62 122l2-72l42 32h26l42-32l2 72c0 62-114 62-114 0" fill="#22202b"/>
  <path d="M73 70l20 16l-19 12zM165 70l-20 16l19 12z" fill="#d97c6c"/>
  <path d="M80 118q15-16 30 2q-16 12-30-2M158 118q-15-16-30 2q16 12 30-2" fill="#b9dc7a"/>
  <ellipse cx="96" cy="118" rx="3" ry="7" fill="#22202b"/>
  <ellipse cx="142" cy="118" rx="3" ry="7" fill="#22202b"/>
  <path d="M113 134h12l-6 8z" fill="#d97c6c"/>
  <path d="M94 140l-48-4M94 146l-44 10M144 140l48-4M144 146l44 10" fill="none" stroke="#fbf1dc" stroke-width="1.8" stroke-linecap="round" stroke-linejoin="round"/>
  <path d="M98 186q21 8 42 0q0 42-21 64q-21-22-21-64" fill="#fbf1dc"/>
  <path d="M88 174q31 16 62 0" fill="none" stroke="#d9402f" stroke-width="7" stroke-linecap="round" stroke-linejoin="round"/>
  <circle cx="119" cy="188" r="7" fill="#f3c960"/>
  <ellipse cx="100" cy="310" rx="15" ry="8" fill="#fbf1dc"/>
  <ellipse cx="138" cy="310" rx="15" ry="8" fill="#fbf1dc"/>
</svg>
