<svg xmlns="http://www.w3.org/2000/svg" viewBox="0 0 320 240">
  <rect width="320" height="240" fill="#fbe7a6"/>
  <circle cx="50" cy="50" r="26" fill="#f5a742"/>
  <path d="M0 0a12 12 0 0 1 12-13a18 18 0 0 1 34-5a14 14 0 0 1 22 18z" fill="#fffaf0" transform="translate(222 48) scale(1)"/>
  <path d="M0 140q80-60 170-30t150-10v140H0z" fill="#a6c47a"/>
  <path d="M146 62h30v110h-30z" fill="#fbf1dc"/>
  <path d="M141 63l20-46l20 46z" fill="#35607a"/>
  <circle cx="161" cy="82" r="8" fill="#e3a23a"/>
  <path d="M92 116h44v60h-44z" fill="#f0b9a4"/>
  <path d="M88 117l26-26l26 26z" fill="#b5452f"/>
  <path d="M100 126h8v11h-8zM120 126h8v11h-8zM109 158h10v18h-10z" fill="#3b3550"/>
  <path d="M186 112h44v64h-44z" fill="#fffaf0"/>
  <path d="M182 113l26-26l26 26z" fill="#cf5b36"/>
  <path d="M194 122h8v11h-8zM214 122h8v11h-8zM203 158h10v18h-10z" fill="#3b3550"/>
  <path d="M0 186q160-40 320 0v54H0z" fill="#6ba35f"/>
  <path d="M44 148h48v52h-48z" fill="#fffaf0"/>
  <path d="M40 149l28-28l28 28z" fill="#cf5b36"/>
  <path d="M52 158h8v11h-8zM76 158h8v11h-8zM63 182h10v18h-10z" fill="#3b3550"/>
  <path d="M134 152h52v54h-52z" fill="#efb545"/>
  <path d="M130 153l30-30l30 30z" fill="#9c3b30"/>
  <path d="M142 162h8v11h-8zM170 162h8v11h-8zM155 188h10v18h-10z" fill="#3b3550"/>
  <path d="M222 150h48v50h-48z" fill="#8fbad0"/>
  <path d="M218 151l28-28l28 28z" fill="#b5452f"/>
  <path d="M230 160h8v11h-8zM254 160h8v11h-8zM241 182h10v18h-10z" fill="#3b3550"/>
  <path d="M154 206h12q4 18 34 34h-66q24-14 20-34" fill="#f1dca8"/>
  <ellipse cx="22" cy="176" rx="11" ry="34" fill="#2f6b4a"/>
  <ellipse cx="294" cy="172" rx="11" ry="36" fill="#2f6b4a"/>
  <path d="M112 196h.1M204 198h.1" fill="none" stroke="#2f6b4a" stroke-width="24" stroke-linecap="round" stroke-linejoin="round"/>
</svg>
