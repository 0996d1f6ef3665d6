<svg xmlns="http://www.w3.org/2000/svg" viewBox="0 0 360 240">
  <rect width="360" height="240" fill="#f6b9a5"/>
  <path d="M0 70h360v170H0z" fill="#f9cdaf"/>
  <circle cx="246" cy="78" r="40" fill="#fff3d6"/>
  <path d="M0 150l52-62l60 70l110-30l76-56l62 70v98H0z" fill="#b588ae"/>
  <path d="M-2 240L150 36l164 204z" fill="#6a62a3"/>
  <path d="M150 36l164 204H178l-36-100l18-40z" fill="#4b4884"/>
  <path d="M150 36l46 57l-20-6l-16 18l-16-18l-18 14l-6-12l-13 5z" fill="#fffaf3"/>
  <path d="M0 190q90-26 190 8t170-14v56H0z" fill="#2f4a63"/>
  <path d="M0-50l12 22h-6l12 18h-7l11 18h-44l11-18h-7l12-18h-6z" fill="#182f40" transform="translate(26 232) scale(1.4)"/>
  <path d="M0-50l12 22h-6l12 18h-7l11 18h-44l11-18h-7l12-18h-6z" fill="#182f40" transform="translate(64 238) scale(1.05)"/>
  <path d="M0-50l12 22h-6l12 18h-7l11 18h-44l11-18h-7l12-18h-6z" fill="#182f40" transform="translate(96 240) scale(0.75)"/>
  <path d="M0-50l12 22h-6l12 18h-7l11 18h-44l11-18h-7l12-18h-6z" fill="#182f40" transform="translate(296 238) scale(1.1)"/>
  <path d="M0-50l12 22h-6l12 18h-7l11 18h-44l11-18h-7l12-18h-6z" fill="#182f40" transform="translate(334 232) scale(1.5)"/>
</svg>
