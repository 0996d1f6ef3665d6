<svg xmlns="http://www.w3.org/2000/svg" viewBox="0 0 240 320">
  <rect width="240" height="320" fill="#1f3a3d"/>
  <circle cx="120" cy="140" r="104" fill="#2a4d4d"/>
  <path d="M22 24h.1M60 16h.1M214 110h.1M18 120h.1M168 14h.1" fill="none" stroke="#fbf1dc" stroke-width="3.5" stroke-linecap="round" stroke-linejoin="round"/>
  <path d="M204 20a22 22 0 1 0 22 32a19 19 0 0 1-22-32" fill="#f8ebc0"/>
  <path d="M100 250h40l8 50l-28-10l-28 10z" fill="#7b4a2e"/>
  <path d="M-5 270q120-22 250-6" fill="none" stroke="#4e3527" stroke-width="15" stroke-linecap="round" stroke-linejoin="round"/>
  <path d="M0 0Q20-16 50 0Q20 16 0 0" fill="#79a866" transform="translate(196 260) rotate(-52) scale(0.9)"/>
  <path d="M0 0Q20-16 50 0Q20 16 0 0" fill="#79a866" transform="translate(34 266) rotate(60) scale(0.8)"/>
  <path d="M56 54q28 20 64 16q36 4 64-16q12 60 6 120c-6 112-134 112-140 0q-6-60 6-120" fill="#b0743f"/>
  <ellipse cx="120" cy="200" rx="42" ry="54" fill="#f0d5a5"/>
  <path d="M50 150q42 36 26 90q-32-30-26-90M190 150q-42 36-26 90q32-30 26-90" fill="#7b4a2e"/>
  <path d="M100 184q6 8 12 0M128 184q6 8 12 0M114 204q6 8 12 0M92 208q6 8 12 0M136 208q6 8 12 0M102 228q6 8 12 0M126 228q6 8 12 0" fill="none" stroke="#b0743f" stroke-width="3" stroke-linecap="round" stroke-linejoin="round"/>
  <circle cx="91" cy="116" r="32" fill="#fbf1dc"/>
  <circle cx="149" cy="116" r="32" fill="#fbf1dc"/>
  <circle cx="93" cy="116" r="18" fill="#f2a72e"/>
  <circle cx="147" cy="116" r="18" fill="#f2a72e"/>
  <path d="M93 116h.1M147 116h.1" fill="none" stroke="#22202b" stroke-width="20" stroke-linecap="round" stroke-linejoin="round"/>
  <path d="M97 112h.1M151 112h.1" fill="none" stroke="#fff" stroke-width="6" stroke-linecap="round" stroke-linejoin="round"/>
  <path d="M110 134h20l-10 24z" fill="#e07a2a"/>
  <path d="M100 252v12M109 253v12M131 253v12M140 252v12" fill="none" stroke="#f2a72e" stroke-width="5" stroke-linecap="round" stroke-linejoin="round"/>
</svg>
