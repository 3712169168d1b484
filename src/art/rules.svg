<g transform="translate(400 2730)">
<g fill="none" stroke-linecap="round" stroke-linejoin="round">
<path d="M -190 0 H 190 M -70 0 A 260 260 0 0 0 120 -82" stroke="#5a3e22" stroke-width="46"/>
<path d="M -190 0 H 190 M -70 0 A 260 260 0 0 0 120 -82" stroke="#fbefd0" stroke-width="39"/>
<path d="M -180 0 H 178 m -18 -11 l 18 11 l -18 11 M -70 0 A 260 260 0 0 0 114 -76 m -21 4 l 21 -4 l -5 21" stroke="#2c7d33" stroke-width="7"/>
<path d="M -80 -66 l 18 20 l 32 -42" stroke="#2c7d33" stroke-width="11"/>
</g>
<text y="85" font-size="36">Take any smooth turn.</text>
</g>
<g transform="translate(1050 2730)">
<g fill="none" stroke-linecap="round" stroke-linejoin="round">
<path d="M -190 0 H 190 M -70 0 A 260 260 0 0 0 120 -82" stroke="#5a3e22" stroke-width="46"/>
<path d="M -190 0 H 190 M -70 0 A 260 260 0 0 0 120 -82" stroke="#fbefd0" stroke-width="39"/>
<path d="M 114 -76 A 260 260 0 0 1 0 -10 L -14 2 H 178 m -18 -11 l 18 11 l -18 11" stroke="#d6281a" stroke-width="7"/>
<path d="M -58 -88 l 44 44 m 0 -44 l -44 44" stroke="#d6281a" stroke-width="11"/>
</g>
<text y="85" font-size="36">No sharp corners, no reversing.</text>
</g>
<g transform="translate(1700 2730)">
<g fill="none" stroke-linecap="round" stroke-linejoin="round">
<path d="M -170 -40 H 170 M -38 18 L 38 -98" stroke="#5a3e22" stroke-width="46"/>
<path d="M -170 -40 H 170 M -38 18 L 38 -98" stroke="#fbefd0" stroke-width="39"/>
<path d="M -160 -40 H 158 m -18 -11 l 18 11 l -18 11" stroke="#2c7d33" stroke-width="7"/>
<path d="M -28 3 L 28 -83" stroke="#5a3e22" stroke-width="57" stroke-linecap="butt"/>
<path d="M -38 18 L 38 -98" stroke="#fbefd0" stroke-width="39"/>
<path d="M -38 18 L 38 -98 m -19 9 l 19 -9 l -1 21" stroke="#2c7d33" stroke-width="7"/>
</g>
<text y="85" font-size="36">Keep to your lane at a bridge.</text>
</g>
