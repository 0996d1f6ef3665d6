<svg xmlns="http://www.w3.org/2000/svg" viewBox="0 0 540 180">
  <rect width="540" height="180" fill="#bfe0d0"/>
  <circle cx="486" cy="44" r="24" fill="#fffaf0"/>
  <path d="M0 120l70-70l60 44l70-56l90 74l90-44l70 34l90-20v98H0z" fill="#93c3b4"/>
  <path d="M0 160q130-34 270-8t270-10v38H0z" fill="#5d9c7c"/>
  <path d="M0 116h540v64h-8v-22a22 22 0 0 0-44 0v22h-8h-8v-22a22 22 0 0 0-44 0v22h-8h-8v-22a22 22 0 0 0-44 0v22h-8h-8v-22a22 22 0 0 0-44 0v22h-8h-8v-22a22 22 0 0 0-44 0v22h-8h-8v-22a22 22 0 0 0-44 0v22h-8h-8v-22a22 22 0 0 0-44 0v22h-8h-8v-22a22 22 0 0 0-44 0v22h-8h-8v-22a22 22 0 0 0-44 0v22h-8z" fill="#b9694a"/>
  <path d="M0 119h540" fill="none" stroke="#8a4636" stroke-width="6" stroke-linecap="round" stroke-linejoin="round"/>
  <path d="M90 103h270" fill="none" stroke="#22202b" stroke-width="3" stroke-linecap="round" stroke-linejoin="round"/>
  <path d="M84 76h76v32h-76z" fill="#e0a02f"/>
  <path d="M84 75h76" fill="none" stroke="#22202b" stroke-width="5" stroke-linecap="round" stroke-linejoin="round"/>
  <path d="M92 83h10v11h-10zM109 83h10v11h-10zM126 83h10v11h-10zM143 83h10v11h-10z" fill="#fff3c8"/>
  <path d="M98 110h.1M146 110h.1" fill="none" stroke="#22202b" stroke-width="12" stroke-linecap="round" stroke-linejoin="round"/>
  <path d="M168 76h76v32h-76z" fill="#2f5d9b"/>
  <path d="M168 75h76" fill="none" stroke="#22202b" stroke-width="5" stroke-linecap="round" stroke-linejoin="round"/>
  <path d="M176 83h10v11h-10zM193 83h10v11h-10zM210 83h10v11h-10zM227 83h10v11h-10z" fill="#fff3c8"/>
  <path d="M182 110h.1M230 110h.1" fill="none" stroke="#22202b" stroke-width="12" stroke-linecap="round" stroke-linejoin="round"/>
  <path d="M252 76h76v32h-76z" fill="#e0a02f"/>
  <path d="M252 75h76" fill="none" stroke="#22202b" stroke-width="5" stroke-linecap="round" stroke-linejoin="round"/>
  <path d="M260 83h10v11h-10zM277 83h10v11h-10zM294 83h10v11h-10zM311 83h10v11h-10z" fill="#fff3c8"/>
  <path d="M266 110h.1M314 110h.1" fill="none" stroke="#22202b" stroke-width="12" stroke-linecap="round" stroke-linejoin="round"/>
  <path d="M338 66h34v42h-34zM372 80h52q12 14 0 28h-52z" fill="#c9382f"/>
  <path d="M334 61h42v7h-42zM406 81l-4-20h18l-4 20zM424 102l16 13h-22z" fill="#22202b"/>
  <path d="M346 74h17v14h-17z" fill="#fff3c8"/>
  <path d="M356 105h.1" fill="none" stroke="#22202b" stroke-width="22" stroke-linecap="round" stroke-linejoin="round"/>
  <path d="M388 109h.1M408 109h.1" fill="none" stroke="#22202b" stroke-width="14" stroke-linecap="round" stroke-linejoin="round"/>
  <circle cx="404" cy="48" r="9" fill="#fff"/>
  <circle cx="384" cy="36" r="13" fill="#fff"/>
  <circle cx="356" cy="28" r="16" fill="#fff"/>
  <circle cx="322" cy="26" r="12" fill="#fff" opacity="0.8"/>
  <circle cx="294" cy="26" r="8" fill="#fff" opacity="0.6"/>
</svg>
