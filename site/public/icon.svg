<svg xmlns="http://www.w3.org/2000/svg" viewBox="0 0 32 32">
  <rect x="1" y="1" width="30" height="30" fill="#23479b" stroke="#e9bf4f" stroke-width="2"/>
  <path d="M16 5a10.5 11 0 1 0 .01 0zm0 1.5a5.5 9.5 0 1 1-.01 0z" fill="#f3cf62" fill-rule="evenodd"/>
</svg>
