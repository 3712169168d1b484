<path d="M -29 22 Q -29 -26 0 -29 Q 29 -26 29 22 Z" fill="#eec75a"/>
<path d="M -16 15 l 2 -13 M 0 17 v -12 M 16 15 l -2 -13 M -8 -6 l 2 -11 M 8 -6 l -2 -11" stroke="#c79a33" stroke-width="3" stroke-linecap="round"/>
