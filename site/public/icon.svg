<svg xmlns="http://www.w3.org/2000/svg" viewBox="0 0 32 32">
  <rect width="32" height="32" rx="7" fill="#0d0b12"/>
  <path d="M13 3h6l5 6v4H8V9z" fill="#0079fe"/>
  <path d="M8 13h16v6H8z" fill="#e427cc"/>
  <path d="M8 19h16v4l-5 6h-6l-5-6z" fill="#ff9559"/>
</svg>
