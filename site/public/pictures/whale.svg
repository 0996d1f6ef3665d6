<svg xmlns="http://www.w3.org/2000/svg" viewBox="0 0 420 210">
  <rect width="420" height="210" fill="#f7e3bd"/>
  <circle cx="352" cy="46" r="26" fill="#ee8a55"/>
  <path d="M0 66q17.5 12 35 0t35 0q17.5 12 35 0t35 0q17.5 12 35 0t35 0q17.5 12 35 0t35 0q17.5 12 35 0t35 0q17.5 12 35 0t35 0v144H0z" fill="#3f7fc4"/>
  <path d="M0 150q110-30 210 0t210-6v66H0z" fill="#3269b0"/>
  <path d="M124 56V28q-4-18-24-10M124 30q6-20 26-10M124 50q-12-16-32-10M124 50q12-16 32-10" fill="none" stroke="#3f7fc4" stroke-width="4" stroke-linecap="round" stroke-linejoin="round"/>
  <path d="M50 124c0-50 50-64 100-58c60 6 100 62 150 54q26-6 30-26q-26-8-30-34q28 0 42 18q16-16 42-12q-6 26-32 32c-8 62-78 88-190 88c-70 0-112-14-112-62" fill="#182a58"/>
  <path d="M52 138q70 14 116 2q30 28 86 38c-60 14-190 18-202-40" fill="#dbe8f4"/>
  <path d="M72 154q50 12 96 4M94 168q40 8 90 2" fill="none" stroke="#9db8da" stroke-width="2.5" stroke-linecap="round" stroke-linejoin="round"/>
  <path d="M168 142q8 42 52 56q4-34-16-58z" fill="#0f1c40"/>
  <circle cx="128" cy="122" r="4.5" fill="#fbf1dc"/>
  <path d="M0 0q10-9 20 0l7-5v10l-7-5q-10 9-20 0" fill="#f9c84b" transform="translate(350 160)"/>
  <path d="M0 0q10-9 20 0l7-5v10l-7-5q-10 9-20 0" fill="#f9c84b" transform="translate(378 176)"/>
  <path d="M0 0q10-9 20 0l7-5v10l-7-5q-10 9-20 0" fill="#f9c84b" transform="translate(340 186)"/>
</svg>
