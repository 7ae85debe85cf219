<svg xmlns="http://www.w3.org/2000/svg" viewBox="0 0 32 32" stroke="#3a2c25" stroke-width="2" stroke-linecap="round" stroke-linejoin="round">
  <path d="M10 7 L2 3 M10 4 H30 V14 L27 17 H13 L10 14 Z" fill="#aeb4b6"/>
  <path d="M20 19 C28 29 22 31 20 31 C18 31 12 29 20 19 Z" fill="#c8286c" stroke="none"/>
</svg>
