<svg xmlns="http://www.w3.org/2000/svg" viewBox="0 0 32 32">
  <rect width="32" height="32" rx="8" fill="#0b3d2e"/>
  <rect x="5" y="20" width="10" height="6" rx="1.5" fill="#f2b134"/>
  <rect x="13" y="13" width="8" height="6" rx="1.5" fill="#45c4a0"/>
  <rect x="19" y="6" width="8" height="6" rx="1.5" fill="#a9a4f5"/>
</svg>
