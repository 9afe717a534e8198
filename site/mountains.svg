<svg xmlns="http://www.w3.org/2000/svg" viewBox="0 0 1200 240" preserveAspectRatio="xMidYMax slice">
  <g fill="#fff">
    <path opacity=".16" d="M0 170 110 96l70 44L310 40l120 96 70-46 110 70L760 30l110 90 80-56 120 84 130 22v70H0z"/>
    <path opacity=".7" d="m310 40 50 40-26-4-18 18-16-20-38 3zM760 30l54 44-30-6-20 22-18-22-38 7zM950 64l40 28-24-2-14 14-12-15-28 2z"/>
    <path opacity=".22" d="M0 200l160-52 140 44 170-62 190 66 190-58 170 56 180 6v40H0z"/>
    <path opacity=".45" d="M0 218c200-24 380-10 600 0s420 18 600 0v22H0z"/>
  </g>
</svg>
