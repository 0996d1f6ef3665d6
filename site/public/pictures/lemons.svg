<svg xmlns="http://www.w3.org/2000/svg" viewBox="0 0 300 300">
  <rect width="300" height="300" fill="#f4ecdb"/>
  <path d="M8 0h22v230h-22zM52 0h22v230h-22zM96 0h22v230h-22zM140 0h22v230h-22zM184 0h22v230h-22zM228 0h22v230h-22zM272 0h22v230h-22z" fill="#dfe3dc"/>
  <path d="M0 226h300v74H0z" fill="#e07b5f"/>
  <ellipse cx="156" cy="262" rx="92" ry="12" fill="#c2604a"/>
  <path d="M0 0Q20-16 50 0Q20 16 0 0" fill="#3d7d4b" transform="translate(150 92) rotate(-52) scale(1.35)"/>
  <path d="M0 0Q20-16 50 0Q20 16 0 0" fill="#579a5b" transform="translate(146 92) rotate(-135) scale(1.15)"/>
  <path d="M0 0Q20-16 50 0Q20 16 0 0" fill="#3d7d4b" transform="translate(224 140) rotate(-40) scale(1)"/>
  <path d="M-46 0q4-8 10-10c12-30 60-30 72 0q8 3 10 10q-2 7-10 10c-12 30-60 30-72 0q-6-2-10-10" fill="#f2bd22" transform="translate(150 110) rotate(-6)"/>
  <path d="M-20-14q12-10 28-8" fill="none" stroke="#fff3b0" stroke-width="4" stroke-linecap="round" stroke-linejoin="round" transform="translate(150 110) rotate(-6)"/>
  <path d="M-46 0q4-8 10-10c12-30 60-30 72 0q8 3 10 10q-2 7-10 10c-12 30-60 30-72 0q-6-2-10-10" fill="#f9d132" transform="translate(104 150) rotate(-22)"/>
  <path d="M-20-14q12-10 28-8" fill="none" stroke="#fff3b0" stroke-width="4" stroke-linecap="round" stroke-linejoin="round" transform="translate(104 150) rotate(-22)"/>
  <path d="M-46 0q4-8 10-10c12-30 60-30 72 0q8 3 10 10q-2 7-10 10c-12 30-60 30-72 0q-6-2-10-10" fill="#f9d132" transform="translate(196 150) rotate(20)"/>
  <path d="M-20-14q12-10 28-8" fill="none" stroke="#fff3b0" stroke-width="4" stroke-linecap="round" stroke-linejoin="round" transform="translate(196 150) rotate(20)"/>
  <path d="M42 162h216q-6 66-72 86v14h-72v-14q-66-20-72-86" fill="#2450a4"/>
  <path d="M62 188q11-14 22 0t22 0t22 0t22 0t22 0t22 0t22 0t22 0" fill="none" stroke="#fbf1dc" stroke-width="5" stroke-linecap="round" stroke-linejoin="round"/>
  <path d="M106 218h.1M128 222h.1M150 223h.1M172 222h.1M194 218h.1" fill="none" stroke="#fbf1dc" stroke-width="7" stroke-linecap="round" stroke-linejoin="round"/>
</svg>
