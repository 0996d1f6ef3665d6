<svg xmlns="http://www.w3.org/2000/svg" viewBox="0 0 300 300">
  <rect width="300" height="300" fill="#2f6f62"/>
  <circle cx="150" cy="150" r="122" fill="#3c8373"/>
  <path d="M0 0Q20-16 50 0Q20 16 0 0" fill="#8fbf8a" transform="translate(12 290) rotate(-70) scale(1.3)"/>
  <path d="M0 0Q20-16 50 0Q20 16 0 0" fill="#8fbf8a" transform="translate(20 300) rotate(-35) scale(1.2)"/>
  <path d="M0 0Q20-16 50 0Q20 16 0 0" fill="#8fbf8a" transform="translate(288 290) rotate(-110) scale(1.3)"/>
  <path d="M0 0Q20-16 50 0Q20 16 0 0" fill="#8fbf8a" transform="translate(280 300) rotate(-145) scale(1.2)"/>
  <path d="M0 0Q20-16 50 0Q20 16 0 0" fill="#8fbf8a" transform="translate(0 40) rotate(-20) scale(0.9)"/>
  <path d="M0 0Q20-16 50 0Q20 16 0 0" fill="#8fbf8a" transform="translate(300 40) rotate(200) scale(0.9)"/>
  <path d="M82 300q2-90 68-100q66 10 68 100z" fill="#c9532a"/>
  <path d="M115 300q-8-50 35-84q43 34 35 84z" fill="#fbf1dc"/>
  <path d="M66 136q-10-56 6-96q44 18 62 58zM234 136q10-56-6-96q-44 18-62 58z" fill="#e36b33"/>
  <path d="M81 112q-5-28 1-52q22 13 32 36zM219 112q5-28-1-52q-22 13-32 36z" fill="#22202b"/>
  <path d="M44 168q22-84 106-84t106 84q-50 30-106 70q-56-40-106-70" fill="#ee7f3b"/>
  <path d="M44 168q70-24 106 66q36-90 106-66q-40 46-106 72q-66-26-106-72" fill="#fbf1dc"/>
  <path d="M98 154q13 13 27 6M202 154q-13 13-27 6" fill="none" stroke="#22202b" stroke-width="6" stroke-linecap="round" stroke-linejoin="round"/>
  <ellipse cx="150" cy="232" rx="14" ry="11" fill="#22202b"/>
</svg>
