<path d="M -14 10 V 25 M 10 10 V 25" stroke="#55493d" stroke-width="5" stroke-linecap="round"/>
<g fill="white">
<circle cx="-19" cy="0" r="13"/>
<circle cx="-8" cy="-9" r="13"/>
<circle cx="7" cy="-8" r="13"/>
<circle cx="-7" cy="6" r="12"/>
<circle cx="10" cy="4" r="13"/>
</g>
<ellipse cx="25" cy="-7" rx="11" ry="8" transform="rotate(30 25 -7)" fill="#55493d"/>
<circle cx="26" cy="-9" r="1.8" fill="white"/>
