<g stroke="#3b2a17" stroke-width="4" stroke-linejoin="round" stroke-linecap="round">
<path d="M 52 -52 V -86 l 7 -6" fill="none" stroke-width="7"/>
<path d="M -52 -48 L -46 -104 H 4 L 16 -48 Z" fill="#d8effa"/>
<rect x="-58" y="-114" width="72" height="11" rx="5" fill="#d6281a"/>
<path d="M -60 -56 H 72 Q 88 -56 88 -40 V -14 H -60 Z" fill="#d6281a"/>
<path d="M 36 -45 V -34 M 48 -45 V -34 M 60 -45 V -34" stroke-width="3"/>
<circle cx="83" cy="-43" r="6" fill="#ffd84d" stroke-width="3"/>
<circle cx="-38" cy="-24" r="37" fill="#3b2a17"/>
<circle cx="-38" cy="-24" r="39" fill="none" stroke-width="7" stroke-dasharray="9 6.3" stroke-linecap="butt"/>
<circle cx="-38" cy="-24" r="20" fill="#ffd84d"/>
<circle cx="-38" cy="-24" r="4" fill="#3b2a17"/>
<circle cx="62" cy="-7" r="22" fill="#3b2a17"/>
<circle cx="62" cy="-7" r="12" fill="#ffd84d"/>
</g>
<text x="10" y="68" font-size="38" font-weight="bold">START</text>
