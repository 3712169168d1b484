<path d="M -38 2 Q -38 -24 -6 -24 Q 38 -28 38 2 Q 36 27 0 25 Q -36 28 -38 2 Z" fill="#93cfe8"/>
<path d="M -17 -3 Q -6 1 3 -2 L 11 0 Q 11 12 -3 12 Q -15 11 -17 -3 Z" fill="white"/>
<circle cx="7" cy="-6" r="6" fill="white"/>
<path d="M 12 -9 L 20 -5 L 12 -3 Z" fill="#f28c28"/>
