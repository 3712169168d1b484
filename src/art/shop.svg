<g stroke="#3b2a17" stroke-width="4" stroke-linejoin="round">
<path d="M -90 30 V -115 L -62 -168 L 0 -196 L 62 -168 L 90 -115 V 30 Z" fill="#c8452f"/>
<path d="M -100 -104 L -66 -172 L 0 -202 L 66 -172 L 100 -104" fill="none" stroke-width="11" stroke-linecap="round"/>
<rect x="-56" y="-152" width="112" height="70" rx="8" fill="#fffaf0"/>
<rect x="-74" y="-46" width="52" height="76" fill="#7a5230"/>
<rect x="-6" y="-46" width="80" height="46" fill="#d8effa"/>
<g stroke-width="2.5">
<circle cx="8" cy="-8" r="9" fill="#f28c28"/>
<circle cx="26" cy="-8" r="9" fill="#8bc34a"/>
<circle cx="44" cy="-8" r="9" fill="#d6281a"/>
<circle cx="61" cy="-8" r="9" fill="#ffd84d"/>
</g>
<rect x="-10" y="-4" width="88" height="20" fill="#d9a95f"/>
<rect x="-98" y="-70" width="196" height="28" fill="#fffaf0"/>
<path d="M -96 -56 H 96" stroke="#3f8f45" stroke-width="24" stroke-dasharray="21.33"/>
</g>
<text y="-121" font-size="28" font-weight="bold">FARM</text>
<text y="-92" font-size="28" font-weight="bold">SHOP</text>
