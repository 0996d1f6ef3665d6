<svg xmlns="http://www.w3.org/2000/svg" viewBox="0 0 240 360">
  <rect width="240" height="360" fill="#7fbbe3"/>
  <path d="M0 190h240v170H0z" fill="#9ccdea"/>
  <path d="M0 0a12 12 0 0 1 12-13a18 18 0 0 1 34-5a14 14 0 0 1 22 18z" fill="#fff" transform="translate(-14 226) scale(1.3)"/>
  <path d="M0 0a12 12 0 0 1 12-13a18 18 0 0 1 34-5a14 14 0 0 1 22 18z" fill="#fff" transform="translate(168 56) scale(1.1)"/>
  <path d="M0 0a12 12 0 0 1 12-13a18 18 0 0 1 34-5a14 14 0 0 1 22 18z" fill="#fff" transform="translate(164 256) scale(0.9)"/>
  <path d="M102 214l6 34M138 214l-6 34" fill="none" stroke="#553a2b" stroke-width="2.5" stroke-linecap="round" stroke-linejoin="round"/>
  <path d="M100 216C20 150 22 34 120 34s100 116 20 182z" fill="#de4a3c"/>
  <path d="M106 216C54 150 58 34 120 34s66 116 14 182z" fill="#fbf1dc"/>
  <path d="M114 216C92 150 92 34 120 34s28 116 6 182z" fill="#f2b131"/>
  <path d="M96 210h48l-5 12h-38z" fill="#20365c"/>
  <path d="M103 246h34l-4 26h-26z" fill="#8a5a36"/>
  <path d="M0 318q70-44 150-6t90-10v58H0z" fill="#83b765"/>
  <path d="M0 344q110-4 160-20t80 2v34H0z" fill="#4f9160"/>
  <path d="M40 306h.1M56 302h.1M200 326h.1" fill="none" stroke="#2f6b4a" stroke-width="14" stroke-linecap="round" stroke-linejoin="round"/>
</svg>
