<rect x="-5" y="10" width="10" height="26" rx="3" fill="#8a6238"/>
<g fill="#6fae55">
<circle cy="-17" r="20"/>
<circle cx="-16" cy="1" r="18"/>
<circle cx="16" cy="1" r="18"/>
</g>
<g fill="#e8604a">
<circle cx="4" cy="-21" r="3.5"/>
<circle cx="-16" cy="-1" r="3.5"/>
<circle cx="15" cy="4" r="3.5"/>
</g>
