<svg xmlns="http://www.w3.org/2000/svg" viewBox="5 12 90 90">
  <path d="M39 54C36 68 29 78 33 88Q50 97 67 88C71 78 64 68 61 54Z" fill="#e2cfa8"/>
  <path d="M9 55C9 10 91 10 91 55Q50 66 9 55Z" fill="#3f74f0"/>
</svg>
