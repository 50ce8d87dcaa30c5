<svg xmlns="http://www.w3.org/2000/svg" viewBox="0 0 600 240">
  <defs><path id="fir" d="M0-60 9-40H5L15-20H9L21 2H-21L-9-20H-15L-5-40H-9Z"/></defs>
  <circle cx="420" cy="62" r="36" fill="#ffe9c4" opacity=".12"/>
  <circle cx="420" cy="62" r="20" fill="#ffe9c4"/>
  <path d="M0 150 90 96 160 132 250 78 350 140 440 108 520 138 600 100V240H0Z" fill="#553a85" opacity=".75"/>
  <g fill="#30245e">
    <path d="M0 192H600V240H0Z"/>
    <use href="#fir" transform="translate(-5 195) scale(0.8)"/>
    <use href="#fir" transform="translate(22 195) scale(1.1)"/>
    <use href="#fir" transform="translate(61 195) scale(0.8)"/>
    <use href="#fir" transform="translate(87 195) scale(0.7)"/>
    <use href="#fir" transform="translate(120 195) scale(1.1)"/>
    <use href="#fir" transform="translate(145 195) scale(0.8)"/>
    <use href="#fir" transform="translate(180 195) scale(0.8)"/>
    <use href="#fir" transform="translate(209 195) scale(1.1)"/>
    <use href="#fir" transform="translate(241 195) scale(0.8)"/>
    <use href="#fir" transform="translate(265 195) scale(1.1)"/>
    <use href="#fir" transform="translate(297 195) scale(1.1)"/>
    <use href="#fir" transform="translate(327 195) scale(0.8)"/>
    <use href="#fir" transform="translate(360 195) scale(1.0)"/>
    <use href="#fir" transform="translate(395 195) scale(0.7)"/>
    <use href="#fir" transform="translate(429 195) scale(1.0)"/>
    <use href="#fir" transform="translate(469 195) scale(0.8)"/>
    <use href="#fir" transform="translate(500 195) scale(0.9)"/>
    <use href="#fir" transform="translate(526 195) scale(1.2)"/>
    <use href="#fir" transform="translate(559 195) scale(0.7)"/>
    <use href="#fir" transform="translate(592 195) scale(1.0)"/>
  </g>
  <g fill="#17152e">
    <path d="M0 196Q300 222 600 196V240H0Z"/>
    <use href="#fir" transform="translate(-5 236) scale(2.6)"/>
    <use href="#fir" transform="translate(49 236) scale(2.0)"/>
    <use href="#fir" transform="translate(100 236) scale(2.4)"/>
    <use href="#fir" transform="translate(502 236) scale(2.3)"/>
    <use href="#fir" transform="translate(548 236) scale(2.3)"/>
    <use href="#fir" transform="translate(601 236) scale(2.5)"/>
  </g>
</svg>
