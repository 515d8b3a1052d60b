<svg xmlns="http://www.w3.org/2000/svg" viewBox="0 0 32 32">
  <rect width="32" height="32" rx="7" fill="#eef3fc"/>
  <g fill="#3d5590">
    <ellipse cx="12.5" cy="9.5" rx="2.8" ry="4"/>
    <ellipse cx="19.5" cy="9.5" rx="2.8" ry="4"/>
    <ellipse cx="6.8" cy="15.8" rx="2.5" ry="3.4"/>
    <ellipse cx="25.2" cy="15.8" rx="2.5" ry="3.4"/>
    <path d="M16 15.5c3 0 4 3 6 5.5s1 6-2.5 5.5q-3.5-1-7 0C9 27 8 23.5 10 21s3-5.5 6-5.5z"/>
  </g>
</svg>
