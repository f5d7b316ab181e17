<svg xmlns="http://www.w3.org/2000/svg" viewBox="-16 -16 32 32">
  <polygon points="0.0,15.0 3.4,10.5 8.8,12.1 8.9,6.5 14.3,4.6 11.0,0.0 14.3,-4.6 8.9,-6.5 8.8,-12.1 3.4,-10.5 0.0,-15.0 -3.4,-10.5 -8.8,-12.1 -8.9,-6.5 -14.3,-4.6 -11.0,-0.0 -14.3,4.6 -8.9,6.5 -8.8,12.1 -3.4,10.5" fill="#25bfdc"/>
  <circle r="7.5" fill="#17513b"/>
  <circle r="4" fill="#f0b840"/>
</svg>
