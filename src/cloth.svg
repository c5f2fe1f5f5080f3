<pattern id="kawung" width="100" height="100" patternUnits="userSpaceOnUse">
  <g fill="none" stroke="#f0edc4" stroke-linecap="round">
    <path stroke-width="2" d="M50 0A50 50 0 0 1 0 50A50 50 0 0 1 50 0A50 50 0 0 0 100 50A50 50 0 0 0 50 0M50 100A50 50 0 0 0 0 50A50 50 0 0 0 50 100A50 50 0 0 1 100 50A50 50 0 0 1 50 100"/>
    <path stroke-width="5" d="M20 30h.1M30 20h.1M70 20h.1M80 30h.1M20 70h.1M30 80h.1M70 80h.1M80 70h.1M50 50h.1"/>
  </g>
</pattern>
<pattern id="weave" width="5" height="5" patternUnits="userSpaceOnUse">
  <path d="M0 1h5M1 0v5" stroke="#000" stroke-width="1.4" opacity=".17"/>
</pattern>
<radialGradient id="gloom" cx=".42" cy=".36" r=".85">
  <stop offset=".3" stop-color="#02060a" stop-opacity="0"/>
  <stop offset="1" stop-color="#02060a" stop-opacity=".72"/>
</radialGradient>
<radialGradient id="lamp" cx=".1" cy="0" r="1.05">
  <stop offset="0" stop-color="#d5e65a" stop-opacity=".25"/>
  <stop offset=".45" stop-color="#9cbf45" stop-opacity=".07"/>
  <stop offset="1" stop-color="#5c8a3c" stop-opacity="0"/>
</radialGradient>
<filter id="tide" x="0" y="0" width="1" height="1" color-interpolation-filters="sRGB">
  <feTurbulence type="fractalNoise" baseFrequency=".0035 .008" numOctaves="4" seed="5"/>
  <feDisplacementMap in="SourceGraphic" scale="170" xChannelSelector="R" yChannelSelector="G"/>
  <feGaussianBlur stdDeviation="4"/>
</filter>
<filter id="hand" color-interpolation-filters="sRGB">
  <feTurbulence type="fractalNoise" baseFrequency=".014" numOctaves="2" seed="2"/>
  <feDisplacementMap in="SourceGraphic" scale="7" xChannelSelector="R" yChannelSelector="G"/>
  <feGaussianBlur stdDeviation=".5"/>
</filter>
