<svg xmlns="http://www.w3.org/2000/svg" viewBox="0 0 360 240">
  <rect width="360" height="240" fill="#0f5561"/>
  <circle cx="180" cy="120" r="150" fill="#136470"/>
  <circle cx="180" cy="120" r="100" fill="#18747e"/>
  <path d="M26 244q-20-36 0-66t-2-70M52 244q16-26 0-50t4-44M330 244q-18-30 0-56t2-60" fill="none" stroke="#4fae84" stroke-width="8" stroke-linecap="round" stroke-linejoin="round"/>
  <path d="M140 120q-30-66-84-62q20 34 14 62q8 30-14 64q56 2 84-64" fill="#f7a64a"/>
  <path d="M166 82q18-46 66-36q-8 18 0 34zM186 156q-4 32 14 44q22-16 24-42z" fill="#f7a64a"/>
  <path d="M122 120c36-62 134-70 176 2c-40 66-140 60-176-2" fill="#ef6a2a"/>
  <path d="M168 104q10 9 0 18q10 9 0 18M192 94q10 9 0 18q10 9 0 18q10 9 0 18M216 100q10 10 0 20q10 10 0 20" fill="none" stroke="#fbb871" stroke-width="3.5" stroke-linecap="round" stroke-linejoin="round"/>
  <path d="M244 92q-16 28 0 58" fill="none" stroke="#c84a1c" stroke-width="4" stroke-linecap="round" stroke-linejoin="round"/>
  <circle cx="266" cy="112" r="10" fill="#fbf1dc"/>
  <circle cx="268" cy="112" r="5" fill="#22202b"/>
  <circle cx="312" cy="88" r="6" fill="none" stroke="#bfe8e4" stroke-width="2.5"/>
  <circle cx="324" cy="60" r="9" fill="none" stroke="#bfe8e4" stroke-width="2.5"/>
  <circle cx="308" cy="28" r="11" fill="none" stroke="#bfe8e4" stroke-width="2.5"/>
</svg>
