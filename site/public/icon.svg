<svg xmlns="http://www.w3.org/2000/svg" viewBox="0 0 32 32">
  <path d="M16 1h12q3 0 3 3v12A15 15 0 0 1 16 31H4q-3 0-3-3V16A15 15 0 0 1 16 1z" fill="#2d7437"/>
  <path d="M14 6Q5 13 6 24q3-9 11-16zM21 7q-9 8-8 20 3-10 11-18zM27 10q-8 7-7 17 3-8 9-14z" fill="#fff8e3"/>
</svg>
