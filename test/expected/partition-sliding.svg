<svg xmlns="http://www.w3.org/2000/svg" width="868" height="1022" viewBox="0 0 868 1022" font-family="sans-serif" font-size="13">
<rect width="868" height="1022" fill="white"/>
<text x='30' y='40' font-size='20' fill='#26303a'>Divided room: single bedroom</text>
<polygon points="90,732 343,732 343,265 362,265 362,732 770,732 770,110 90,110" fill="none" stroke="#26303a" stroke-width="18"/>
<polygon points="90,732 343,732 343,265 362,265 362,732 770,732 770,110 90,110" fill="#fdfcf9"/>
<rect x="226" y="537" width="117" height="156" fill="#dcecfa" fill-opacity="0.6" stroke="#2f76b5"/>
<rect x="362" y="537" width="58" height="156" fill="#dcecfa" fill-opacity="0.6" stroke="#2f76b5"/>
<rect x="440" y="295" width="291" height="145" fill="#d5efd9" fill-opacity="0.6" stroke="#3d8b50"/>
<rect x="517" y="168" width="136" height="117" fill="#d5efd9" fill-opacity="0.6" stroke="#3d8b50"/>
<rect x="119" y="547" width="136" height="146" fill="#d5efd9" fill-opacity="0.6" stroke="#3d8b50"/>
<path d='M 109 732 L 109 584 A 148 148 0 0 1 257 732 Z' fill='#fbe3d3' fill-opacity='0.6' stroke='#c2621d'/>
<rect x="226" y="293" width="117" height="147" fill="#fbe3d3" fill-opacity="0.6" stroke="#c2621d"/>
<rect x="362" y="293" width="117" height="147" fill="#fbe3d3" fill-opacity="0.6" stroke="#c2621d"/>
<polyline points="182.2857,688.0000 182.2857,396.5714 298.8571,396.5714 182.2857,396.5714 182.2857,688.0000 182.2857,221.7143 405.7143,221.7143 405.7143,336.3429 405.7143,221.7143 182.2857,221.7143 182.2857,688.0000 182.2857,221.7143 405.7143,221.7143 405.7143,338.2857 483.4286,338.2857 405.7143,338.2857 405.7143,221.7143 182.2857,221.7143 182.2857,688.0000 182.2857,221.7143 561.1429,221.7143 182.2857,221.7143 182.2857,688.0000 182.2857,649.1429 182.2857,688.0000" fill="none" stroke="#7a3fc4" stroke-width="3" stroke-linejoin="round"/>
<circle cx='182.2857' cy='688.0000' r='5' fill='#7a3fc4'/>
<circle cx='298.8571' cy='396.5714' r='5' fill='#7a3fc4'/>
<circle cx='405.7143' cy='336.3429' r='5' fill='#7a3fc4'/>
<circle cx='483.4286' cy='338.2857' r='5' fill='#7a3fc4'/>
<circle cx='561.1429' cy='221.7143' r='5' fill='#7a3fc4'/>
<circle cx='182.2857' cy='649.1429' r='5' fill='#7a3fc4'/>
<path d="M 585 440 L 585 295 M 581 444 l 8 -8 M 581 299 l 8 -8" fill="none" stroke="#3d8b50"/>
<g transform="translate(585 367) rotate(-90)"><text x='0' y='-5' text-anchor='middle' font-size='13' fill='#3d8b50'>750</text>
</g>
<path d="M 517 227 L 653 227 M 513 231 l 8 -8 M 649 231 l 8 -8" fill="none" stroke="#3d8b50"/>
<g transform="translate(585 227) rotate(0)"><text x='0' y='-5' text-anchor='middle' font-size='13' fill='#3d8b50'>700</text>
</g>
<path d="M 119 620 L 255 620 M 115 624 l 8 -8 M 251 624 l 8 -8" fill="none" stroke="#3d8b50"/>
<g transform="translate(203 620) rotate(0)"><text x='0' y='-5' text-anchor='middle' font-size='13' fill='#3d8b50'>700</text>
</g>
<rect x="362" y="440" width="369" height="175" fill="#e9d8b8" fill-opacity="1" stroke="#6b5633"/>
<text x='546' y='516' text-anchor='middle' font-size='13' fill='#26303a'>1</text>
<text x='546' y='532' text-anchor='middle' font-size='13' fill='#26303a'>Single bed</text>
<text x='546' y='548' text-anchor='middle' font-size='13' fill='#26303a'>900 x 1900</text>
<rect x="265" y="460" width="78" height="77" fill="#e9d8b8" fill-opacity="1" stroke="#6b5633"/>
<text x='304' y='495' text-anchor='middle' font-size='13' fill='#26303a'>2</text>
<text x='304' y='511' text-anchor='middle' font-size='13' fill='#26303a'>400 x 400</text>
<rect x="653" y="168" width="117" height="117" fill="#e9d8b8" fill-opacity="1" stroke="#6b5633"/>
<text x='711' y='215' text-anchor='middle' font-size='13' fill='#26303a'>3</text>
<text x='711' y='231' text-anchor='middle' font-size='13' fill='#26303a'>Wardrobe</text>
<text x='711' y='247' text-anchor='middle' font-size='13' fill='#26303a'>600 x 600</text>
<rect x="255" y="547" width="88" height="146" fill="#e9d8b8" fill-opacity="1" stroke="#6b5633"/>
<text x='299' y='609' text-anchor='middle' font-size='13' fill='#26303a'>4</text>
<text x='299' y='625' text-anchor='middle' font-size='13' fill='#26303a'>Drawers</text>
<text x='299' y='641' text-anchor='middle' font-size='13' fill='#26303a'>750 x 450</text>
<rect x="343" y="537" width="9" height="156" fill="#dcecfa" fill-opacity="1" stroke="#2f76b5"/>
<rect x="353" y="537" width="9" height="156" fill="#dcecfa" fill-opacity="1" stroke="#2f76b5"/>
<rect x="109" y="732" width="148" height="9" fill="#fbe3d3" fill-opacity="1" stroke="#c2621d"/>
<rect x="343" y="293" width="9" height="147" fill="#fbe3d3" fill-opacity="1" stroke="#c2621d"/>
<rect x="353" y="293" width="9" height="147" fill="#fbe3d3" fill-opacity="1" stroke="#c2621d"/>
<path d="M 90 764 L 343 764 M 86 768 l 8 -8 M 339 768 l 8 -8" fill="none" stroke="#26303a"/>
<g transform="translate(216 764) rotate(0)"><text x='0' y='-5' text-anchor='middle' font-size='13' fill='#26303a'>1300</text>
</g>
<path d="M 343 253 L 362 253 M 339 257 l 8 -8 M 358 257 l 8 -8" fill="none" stroke="#26303a"/>
<g transform="translate(352 253) rotate(0)"><text x='0' y='-5' text-anchor='middle' font-size='13' fill='#26303a'>100</text>
</g>
<path d="M 382 265 L 382 732 M 378 269 l 8 -8 M 378 736 l 8 -8" fill="none" stroke="#26303a"/>
<g transform="translate(382 422) rotate(-90)"><text x='0' y='-5' text-anchor='middle' font-size='13' fill='#26303a'>2400</text>
</g>
<path d="M 362 764 L 770 764 M 358 768 l 8 -8 M 766 768 l 8 -8" fill="none" stroke="#26303a"/>
<g transform="translate(566 764) rotate(0)"><text x='0' y='-5' text-anchor='middle' font-size='13' fill='#26303a'>2100</text>
</g>
<path d="M 802 732 L 802 110 M 798 736 l 8 -8 M 798 114 l 8 -8" fill="none" stroke="#26303a"/>
<g transform="translate(802 421) rotate(-90)"><text x='0' y='-5' text-anchor='middle' font-size='13' fill='#26303a'>3200</text>
</g>
<path d="M 770 78 L 90 78 M 766 82 l 8 -8 M 86 82 l 8 -8" fill="none" stroke="#26303a"/>
<g transform="translate(430 78) rotate(0)"><text x='0' y='-5' text-anchor='middle' font-size='13' fill='#26303a'>3500</text>
</g>
<path d="M 58 110 L 58 732 M 54 114 l 8 -8 M 54 736 l 8 -8" fill="none" stroke="#26303a"/>
<g transform="translate(58 421) rotate(-90)"><text x='0' y='-5' text-anchor='middle' font-size='13' fill='#26303a'>3200</text>
</g>
<rect x="30" y="800" width="14" height="14" fill="#e9d8b8" fill-opacity="1" stroke="#6b5633"/>
<text x='50' y='812' fill='#26303a'>Furniture</text>
<rect x="138" y="800" width="14" height="14" fill="#d5efd9" fill-opacity="1" stroke="#3d8b50"/>
<text x='158' y='812' fill='#26303a'>Standing space</text>
<rect x="286" y="800" width="14" height="14" fill="#fbe3d3" fill-opacity="1" stroke="#c2621d"/>
<text x='306' y='812' fill='#26303a'>Door</text>
<rect x="354" y="800" width="14" height="14" fill="#dcecfa" fill-opacity="1" stroke="#2f76b5"/>
<text x='374' y='812' fill='#26303a'>Window, with no tall items</text>
<rect x="598" y="800" width="14" height="14" fill="#f2c4c4" fill-opacity="1" stroke="#b03a3a"/>
<text x='618' y='812' fill='#26303a'>Radiator</text>
<path d='M 698 807 h 14' stroke='#7a3fc4' stroke-width='3'/>
<text x='718' y='812' fill='#26303a'>450 mm route</text>
<text x='30' y='836' fill='#26303a'>In millimetres. x runs right from 0 at the leftmost wall, and y runs up from 0 at the lowest.</text>
<text x='30' y='872' fill='#26303a'>No.</text>
<text x='30' y='892' fill='#26303a'>1</text>
<text x='30' y='912' fill='#26303a'>2</text>
<text x='30' y='932' fill='#26303a'>3</text>
<text x='30' y='952' fill='#26303a'>4</text>
<text x='62' y='872' fill='#26303a'>Item</text>
<text x='62' y='892' fill='#26303a'>Single bed</text>
<text x='62' y='912' fill='#26303a'>Side table</text>
<text x='62' y='932' fill='#26303a'>Wardrobe</text>
<text x='62' y='952' fill='#26303a'>Drawers</text>
<text x='150' y='872' fill='#26303a'>W x D x H</text>
<text x='150' y='892' fill='#26303a'>900 x 1900 x 550</text>
<text x='150' y='912' fill='#26303a'>400 x 400 x 550</text>
<text x='150' y='932' fill='#26303a'>600 x 600 x 2000</text>
<text x='150' y='952' fill='#26303a'>750 x 450 x 800</text>
<text x='286' y='872' fill='#26303a'>x</text>
<text x='286' y='892' fill='#26303a'>1400 to 3300</text>
<text x='286' y='912' fill='#26303a'>900 to 1300</text>
<text x='286' y='932' fill='#26303a'>2900 to 3500</text>
<text x='286' y='952' fill='#26303a'>850 to 1300</text>
<text x='390' y='872' fill='#26303a'>y</text>
<text x='390' y='892' fill='#26303a'>600 to 1500</text>
<text x='390' y='912' fill='#26303a'>1000 to 1400</text>
<text x='390' y='932' fill='#26303a'>2300 to 2900</text>
<text x='390' y='952' fill='#26303a'>200 to 950</text>
<text x='494' y='872' fill='#26303a'>Faces</text>
<text x='494' y='892' fill='#26303a'>right</text>
<text x='494' y='912' fill='#26303a'>left</text>
<text x='494' y='932' fill='#26303a'>left</text>
<text x='494' y='952' fill='#26303a'>left</text>
<text x='542' y='872' fill='#26303a'>Kept free</text>
<text x='542' y='892' fill='#26303a'>750 above (alongside x 1800 to 3300)</text>
<text x='542' y='912' fill='#26303a'>-</text>
<text x='542' y='932' fill='#26303a'>700 to the left</text>
<text x='542' y='952' fill='#26303a'>700 to the left</text>
<text x='30' y='992' fill='#26303a'>Wall from [1300, 0] to [1300, 2400]: 2400 long</text>
</svg>
