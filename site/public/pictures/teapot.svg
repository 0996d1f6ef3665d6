<svg xmlns="http://www.w3.org/2000/svg" viewBox="0 0 320 240">
  <rect width="320" height="240" fill="#b93a36"/>
  <path d="M20 20h.1M60 20h.1M100 20h.1M140 20h.1M180 20h.1M220 20h.1M260 20h.1M300 20h.1M40 56h.1M80 56h.1M120 56h.1M160 56h.1M200 56h.1M240 56h.1M280 56h.1M320 56h.1M20 92h.1M60 92h.1M100 92h.1M140 92h.1M180 92h.1M220 92h.1M260 92h.1M300 92h.1M40 128h.1M80 128h.1M120 128h.1M160 128h.1M200 128h.1M240 128h.1M280 128h.1M320 128h.1M20 164h.1M60 164h.1M100 164h.1M140 164h.1M180 164h.1M220 164h.1M260 164h.1M300 164h.1" fill="none" stroke="#ca534a" stroke-width="10" stroke-linecap="round" stroke-linejoin="round"/>
  <path d="M0 186h320v54H0z" fill="#2b3556"/>
  <ellipse cx="136" cy="208" rx="76" ry="9" fill="#1c2440"/>
  <path d="M82 112c-58-14-58 68 2 66" fill="none" stroke="#fbf1dc" stroke-width="12" stroke-linecap="round" stroke-linejoin="round"/>
  <path d="M186 142q26 0 28-26q2-20 26-22q-8 12-8 30q-2 52-46 60z" fill="#fbf1dc"/>
  <path d="M100 206c-50-40-32-118 34-118s84 78 34 118z" fill="#fbf1dc"/>
  <path d="M102 96q32-36 64 0z" fill="#2450a4"/>
  <circle cx="134" cy="72" r="9" fill="#2450a4"/>
  <ellipse cx="134" cy="134" rx="7" ry="14" fill="#2450a4" transform="rotate(0 134 151)"/>
  <ellipse cx="134" cy="134" rx="7" ry="14" fill="#2450a4" transform="rotate(60 134 151)"/>
  <ellipse cx="134" cy="134" rx="7" ry="14" fill="#2450a4" transform="rotate(120 134 151)"/>
  <ellipse cx="134" cy="134" rx="7" ry="14" fill="#2450a4" transform="rotate(180 134 151)"/>
  <ellipse cx="134" cy="134" rx="7" ry="14" fill="#2450a4" transform="rotate(240 134 151)"/>
  <ellipse cx="134" cy="134" rx="7" ry="14" fill="#2450a4" transform="rotate(300 134 151)"/>
  <circle cx="134" cy="151" r="7" fill="#f2b131"/>
  <path d="M100 203h68" fill="none" stroke="#2450a4" stroke-width="6" stroke-linecap="round" stroke-linejoin="round"/>
  <ellipse cx="268" cy="212" rx="36" ry="6" fill="#cfd5e4"/>
  <path d="M290 182c18-2 16 20-4 20" fill="none" stroke="#fbf1dc" stroke-width="5" stroke-linecap="round" stroke-linejoin="round"/>
  <path d="M242 174h52q0 36-26 36t-26-36" fill="#f2b131"/>
  <path d="M260 160q-8-10 0-20t0-20M276 160q-8-10 0-20" fill="none" stroke="#fbf1dc" stroke-width="3" stroke-linecap="round" stroke-linejoin="round" opacity="0.7"/>
</svg>
