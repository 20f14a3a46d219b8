<svg xmlns="http://www.w3.org/2000/svg" viewBox="-32 -32 64 64">
  <circle r="32" fill="#110d19"/>
  <ellipse cy="-19" rx="6.5" ry="10" fill="#2a62f0" transform="rotate(0)"/>
  <ellipse cy="-19" rx="6.5" ry="10" fill="#e61e3c" transform="rotate(45)"/>
  <ellipse cy="-19" rx="6.5" ry="10" fill="#2a62f0" transform="rotate(90)"/>
  <ellipse cy="-19" rx="6.5" ry="10" fill="#e61e3c" transform="rotate(135)"/>
  <ellipse cy="-19" rx="6.5" ry="10" fill="#2a62f0" transform="rotate(180)"/>
  <ellipse cy="-19" rx="6.5" ry="10" fill="#e61e3c" transform="rotate(225)"/>
  <ellipse cy="-19" rx="6.5" ry="10" fill="#2a62f0" transform="rotate(270)"/>
  <ellipse cy="-19" rx="6.5" ry="10" fill="#e61e3c" transform="rotate(315)"/>
  <circle r="7" fill="#ffd77a"/>
</svg>
