<svg xmlns="http://www.w3.org/2000/svg" viewBox="0 0 240 320">
  <rect width="240" height="320" fill="#6d3358"/>
  <path d="M120 0h120v320H120z" fill="#7f3f66"/>
  <path d="M0 246h240v74H0z" fill="#ecd9bd"/>
  <path d="M0 272h240v8H0zM0 292h240v4H0z" fill="#5f86a8"/>
  <ellipse cx="136" cy="268" rx="76" ry="12" fill="#3a2038" opacity="0.3"/>
  <path d="M120 86q-2-28 14-44" fill="none" stroke="#3d2a20" stroke-width="7" stroke-linecap="round" stroke-linejoin="round"/>
  <path d="M0 0Q20-16 50 0Q20 16 0 0" fill="#5f9e5c" transform="translate(126 60) rotate(-18) scale(1.35)"/>
  <path d="M120 80c34 0 28 46 48 78c44 66 8 114-48 114s-92-48-48-114c20-32 14-78 48-78" fill="#cdd156"/>
  <path d="M128 81c26 6 22 47 40 77c44 66 8 118-60 113c70-20 52-82 34-116q-10-30-14-74" fill="#a5b444"/>
  <circle cx="92" cy="216" r="24" fill="#efa94e" opacity="0.55"/>
  <path d="M104 112q-4 26-16 48" fill="none" stroke="#f1f1a8" stroke-width="6" stroke-linecap="round" stroke-linejoin="round"/>
  <path d="M118 196h.1M128 226h.1M108 246h.1M150 214h.1M122 160h.1" fill="none" stroke="#7f8c35" stroke-width="3" stroke-linecap="round" stroke-linejoin="round"/>
</svg>
