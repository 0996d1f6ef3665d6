<svg xmlns="http://www.w3.org/2000/svg" viewBox="0 0 360 240">
  <rect width="360" height="240" fill="#cfe9ea"/>
  <circle cx="286" cy="62" r="32" fill="#f9c84b"/>
  <path d="M0 0a12 12 0 0 1 12-13a18 18 0 0 1 34-5a14 14 0 0 1 22 18z" fill="#fff" transform="translate(26 70) scale(1.1)"/>
  <path d="M0 0a12 12 0 0 1 12-13a18 18 0 0 1 34-5a14 14 0 0 1 22 18z" fill="#fff" transform="translate(256 104) scale(0.9)"/>
  <path d="M0 166h360v74H0z" fill="#3aa3b0"/>
  <path d="M172 22q-18 80-82 136h82z" fill="#fffaf0"/>
  <path d="M182 42q52 50 62 116h-62z" fill="#e2533f"/>
  <path d="M177 16v156" fill="none" stroke="#22202b" stroke-width="4" stroke-linecap="round" stroke-linejoin="round"/>
  <path d="M179 12l28 8l-28 8z" fill="#f2a72e"/>
  <path d="M84 168h176q-10 26-34 34H112q-20-10-28-34" fill="#20365c"/>
  <path d="M100 178h146" fill="none" stroke="#fbf1dc" stroke-width="3" stroke-linecap="round" stroke-linejoin="round"/>
  <path d="M0 198q15 12 30 0t30 0q15 12 30 0t30 0q15 12 30 0t30 0q15 12 30 0t30 0q15 12 30 0t30 0q15 12 30 0t30 0v42H0z" fill="#23869c"/>
  <path d="M0 222q15-12 30 0t30 0q15-12 30 0t30 0q15-12 30 0t30 0q15-12 30 0t30 0q15-12 30 0t30 0q15-12 30 0t30 0v18H0z" fill="#186c88"/>
  <path d="M44 112q8-8 14 2q6-10 14-2M72 94q6-6 11 1q5-7 11-1" fill="none" stroke="#20365c" stroke-width="2.5" stroke-linecap="round" stroke-linejoin="round"/>
</svg>
