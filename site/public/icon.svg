<svg xmlns="http://www.w3.org/2000/svg" viewBox="0 0 32 32">
  <rect width="32" height="32" rx="8" fill="#86d3c1"/>
  <g fill="#fff" stroke="#1d2b36" stroke-width="1.5"><circle cx="10" cy="15" r="6"/><circle cx="22" cy="15" r="6"/></g>
  <g fill="#1d2b36"><circle cx="10" cy="17" r="2.6"/><circle cx="22" cy="17" r="2.6"/></g>
</svg>
