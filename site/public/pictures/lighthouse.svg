<svg xmlns="http://www.w3.org/2000/svg" viewBox="0 0 210 420">
  <rect width="210" height="420" fill="#43397a"/>
  <path d="M0 170h210v250H0z" fill="#6b4b8d"/>
  <path d="M0 240h210v180H0z" fill="#b7658d"/>
  <path d="M0 290h210v130H0z" fill="#ee9a83"/>
  <path d="M26 26h.1M70 44h.1M176 24h.1M190 160h.1M20 168h.1M140 36h.1" fill="none" stroke="#fbf1dc" stroke-width="3.5" stroke-linecap="round" stroke-linejoin="round"/>
  <path d="M105 104L0 62v84zM105 104l105-42v84z" fill="#fbe08a" opacity="0.6"/>
  <path d="M0 326h210v94H0z" fill="#24305e"/>
  <path d="M82 130h46l16 212H66z" fill="#fbf1dc"/>
  <path d="M79.5 162h51l2.7 36H76.8zM74.1 234h61.8l2.7 36H71.4zM68.7 306h72.6l2.7 36H66z" fill="#d9402f"/>
  <path d="M88 88h34v34H88z" fill="#ffe27a"/>
  <path d="M88 88v34M105 88v34M122 88v34" fill="none" stroke="#22202b" stroke-width="2.5" stroke-linecap="round" stroke-linejoin="round"/>
  <path d="M78 90l27-28l27 28zM72 120h66v11H72z" fill="#22202b"/>
  <path d="M100 224v-10a5 5 0 0 1 10 0v10zM96 342v-16a9 9 0 0 1 18 0v16z" fill="#22202b"/>
  <path d="M10 388l26-38l34-10h74l30 16l26 32z" fill="#17182e"/>
  <path d="M4 390q12-10 24 0t24 0t24 0t24 0t24 0t24 0t24 0t24 0t24 0M40 408h36M124 408h46" fill="none" stroke="#8fa2d6" stroke-width="3.5" stroke-linecap="round" stroke-linejoin="round"/>
</svg>
