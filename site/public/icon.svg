<svg xmlns="http://www.w3.org/2000/svg" viewBox="-80 -88 160 160">
  <path fill="#45b06c" d="M0-52C44-52 70-30 70 0S40 70 0 70-70 30-70 0-44-52 0-52z"/>
  <path fill="#f5cb54" d="M-26-44l-7-34 19 15L0-86l14 23 19-15-7 34z"/>
  <path fill="#171425" d="M-72-18H72V-4H62C62 36 6 36 6-4H-6C-6 36-62 36-62-4H-72z"/>
</svg>
