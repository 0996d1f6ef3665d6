<svg xmlns="http://www.w3.org/2000/svg" viewBox="0 0 240 360">
  <rect width="240" height="360" fill="#f7d9d3"/>
  <path d="M24 300V120a96 96 0 0 1 192 0v180z" fill="#fcece2"/>
  <path d="M0 296h240v64H0z" fill="#7fa596"/>
  <ellipse cx="124" cy="330" rx="58" ry="9" fill="#668d7e"/>
  <path d="M120 240V96M114 240q-4-64-44-104M126 240q6-56 44-92" fill="none" stroke="#3f7b52" stroke-width="5" stroke-linecap="round" stroke-linejoin="round"/>
  <path d="M0 0Q20-16 50 0Q20 16 0 0" fill="#4f9160" transform="translate(112 236) rotate(-138) scale(1.9)"/>
  <path d="M0 0Q20-16 50 0Q20 16 0 0" fill="#3f7b52" transform="translate(128 236) rotate(-40) scale(1.8)"/>
  <path d="M0-58q20 16 18 46h-36q-2-30 18-46" fill="#a92634" transform="translate(120 98) rotate(0)"/>
  <path d="M-26-50q20 6 26 26q6-20 26-26c8 66-60 66-52 0" fill="#dc3b3b" transform="translate(120 98) rotate(0)"/>
  <path d="M0-58q20 16 18 46h-36q-2-30 18-46" fill="#d57d1c" transform="translate(68 138) rotate(-28)"/>
  <path d="M-26-50q20 6 26 26q6-20 26-26c8 66-60 66-52 0" fill="#f2a22e" transform="translate(68 138) rotate(-28)"/>
  <path d="M0-58q20 16 18 46h-36q-2-30 18-46" fill="#86305f" transform="translate(172 150) rotate(28)"/>
  <path d="M-26-50q20 6 26 26q6-20 26-26c8 66-60 66-52 0" fill="#b6477f" transform="translate(172 150) rotate(28)"/>
  <path d="M96 218h48q-4 16 8 30c26 34 10 68-4 82H92c-14-14-30-48-4-82q12-14 8-30" fill="#274b8f"/>
  <path d="M80 274h80M80 298h80" fill="none" stroke="#fbf1dc" stroke-width="4" stroke-linecap="round" stroke-linejoin="round"/>
  <path d="M90 286h.1M105 286h.1M120 286h.1M135 286h.1M150 286h.1" fill="none" stroke="#fbf1dc" stroke-width="6" stroke-linecap="round" stroke-linejoin="round"/>
</svg>
