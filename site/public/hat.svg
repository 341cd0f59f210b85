<svg xmlns="http://www.w3.org/2000/svg" viewBox="0 0 32 32">
  <rect x="7" y="3" width="7" height="13" rx="1" fill="#f08a6c" transform="rotate(-16 10 15)"/>
  <rect x="18" y="3" width="7" height="13" rx="1" fill="#4fc0b0" transform="rotate(16 22 15)"/>
  <rect x="12.5" y="1" width="7" height="14" rx="1" fill="#f4c24d"/>
  <path d="M7 15h18l1 13q-10 4-20 0z" fill="#6b3fa0"/>
  <path d="M6.85 17h18.3l.3 4H6.55z" fill="#f4c24d"/>
  <rect x="1" y="13" width="30" height="4.5" rx="2.25" fill="#6b3fa0"/>
</svg>
