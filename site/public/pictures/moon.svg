<svg xmlns="http://www.w3.org/2000/svg" viewBox="0 0 300 300">
  <rect width="300" height="300" fill="#18234a"/>
  <circle cx="150" cy="122" r="118" fill="#1f2d5c"/>
  <circle cx="150" cy="122" r="92" fill="#2a3b72"/>
  <circle cx="150" cy="122" r="66" fill="#f8ebc0"/>
  <circle cx="128" cy="100" r="14" fill="#e9d7a0"/>
  <circle cx="174" cy="138" r="18" fill="#e9d7a0"/>
  <circle cx="134" cy="152" r="8" fill="#e9d7a0"/>
  <circle cx="172" cy="92" r="6" fill="#e9d7a0"/>
  <path d="M28 36h.1M62 20h.1M268 30h.1M282 96h.1M22 130h.1M244 62h.1M270 170h.1M44 184h.1" fill="none" stroke="#fbf1dc" stroke-width="4" stroke-linecap="round" stroke-linejoin="round"/>
  <path d="M0 0a12 12 0 0 1 12-13a18 18 0 0 1 34-5a14 14 0 0 1 22 18z" fill="#5666a3" transform="translate(52 176) scale(1.15)"/>
  <path d="M0 0a12 12 0 0 1 12-13a18 18 0 0 1 34-5a14 14 0 0 1 22 18z" fill="#5666a3" transform="translate(190 82) scale(0.9)"/>
  <path d="M0 232h300v68H0z" fill="#101838"/>
  <path d="M0 234v-30q50-16 104 30zM300 234v-38q-60-6-110 38z" fill="#0b1129"/>
  <path d="M118 246h64M130 260h44M138 274h22M146 287h10" fill="none" stroke="#f8ebc0" stroke-width="5" stroke-linecap="round" stroke-linejoin="round"/>
</svg>
