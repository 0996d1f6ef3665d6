<svg xmlns="http://www.w3.org/2000/svg" viewBox="0 0 210 420">
  <rect width="210" height="420" fill="#c9d8b6"/>
  <circle cx="128" cy="104" r="66" fill="#e4573f"/>
  <path d="M0 322h210v98H0z" fill="#6fa39a"/>
  <path d="M20 400q4-100-6-180M38 410q-4-70 6-126M190 406q-4-90 6-150M174 412q2-50-6-96" fill="none" stroke="#40694d" stroke-width="3.5" stroke-linecap="round" stroke-linejoin="round"/>
  <path d="M15 232l-2-24M43 292l2-22M195 266l2-24" fill="none" stroke="#6b432c" stroke-width="9" stroke-linecap="round" stroke-linejoin="round"/>
  <path d="M104 270v104M120 266l22 42l-38 12" fill="none" stroke="#3a3340" stroke-width="4.5" stroke-linecap="round" stroke-linejoin="round"/>
  <path d="M74 376q30 10 60 0M86 392q18 6 36 0" fill="none" stroke="#d9eadc" stroke-width="3" stroke-linecap="round" stroke-linejoin="round"/>
  <path d="M92 92c34-4 26 34 4 62s-22 52 6 66" fill="none" stroke="#fffaf0" stroke-width="19" stroke-linecap="round" stroke-linejoin="round"/>
  <path d="M76 204c36-34 88 10 104 92c-50-14-110-20-104-92" fill="#fffaf0"/>
  <path d="M98 206c36-14 72 36 86 98c-44-20-92-44-86-98" fill="#66799a"/>
  <path d="M118 228q14 30 40 48M134 228q12 24 26 34" fill="none" stroke="#a5b3ca" stroke-width="2.5" stroke-linecap="round" stroke-linejoin="round"/>
  <ellipse cx="90" cy="92" rx="19" ry="13" fill="#fffaf0"/>
  <path d="M74 86L18 102l58-2z" fill="#eaa52f"/>
  <circle cx="85" cy="90" r="3" fill="#22202b"/>
  <path d="M92 82q26-4 46 12" fill="none" stroke="#22202b" stroke-width="3.5" stroke-linecap="round" stroke-linejoin="round"/>
</svg>
