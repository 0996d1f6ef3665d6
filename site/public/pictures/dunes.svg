<svg xmlns="http://www.w3.org/2000/svg" viewBox="0 0 420 210">
  <rect width="420" height="210" fill="#f29b54"/>
  <path d="M0 50h420v160H0z" fill="#f6b265"/>
  <circle cx="118" cy="84" r="46" fill="#fff0c4"/>
  <path d="M0 126q70-40 150-6q80-60 150-44t120 34v100H0z" fill="#dd6f3e"/>
  <path d="M280 74q-30 30 20 50t20 50l100 10v-74q-70-30-140-36" fill="#b9503a"/>
  <path d="M0 158q130-28 250-4t170 6v50H0z" fill="#f3c27d"/>
  <path d="M0 210v-22q80-22 170 0t250-8v30z" fill="#8f3b37"/>
  <path d="M-20-22q2-14 10-16q8-12 15 2q6 8 12 4l3-14q6-5 14 1v4h-7q0 22-16 22z" fill="#4a2230" transform="translate(112 148) scale(1.1)"/>
  <path d="M-17-23l-3 23M-12-22l2 22M5-22L3 0M9-22l5 22" fill="none" stroke="#4a2230" stroke-width="3" stroke-linecap="round" stroke-linejoin="round" transform="translate(112 148) scale(1.1)"/>
  <path d="M-20-22q2-14 10-16q8-12 15 2q6 8 12 4l3-14q6-5 14 1v4h-7q0 22-16 22z" fill="#4a2230" transform="translate(178 147) scale(1)"/>
  <path d="M-17-23l-3 23M-12-22l2 22M5-22L3 0M9-22l5 22" fill="none" stroke="#4a2230" stroke-width="3" stroke-linecap="round" stroke-linejoin="round" transform="translate(178 147) scale(1)"/>
  <path d="M-20-22q2-14 10-16q8-12 15 2q6 8 12 4l3-14q6-5 14 1v4h-7q0 22-16 22z" fill="#4a2230" transform="translate(236 153) scale(0.8)"/>
  <path d="M-17-23l-3 23M-12-22l2 22M5-22L3 0M9-22l5 22" fill="none" stroke="#4a2230" stroke-width="3" stroke-linecap="round" stroke-linejoin="round" transform="translate(236 153) scale(0.8)"/>
</svg>
