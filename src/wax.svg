<filter id="soft4" filterUnits="userSpaceOnUse" x="-190" y="-220" width="380" height="440" color-interpolation-filters="sRGB"><feGaussianBlur stdDeviation="4"/></filter>
<filter id="soft8" filterUnits="userSpaceOnUse" x="-190" y="-220" width="380" height="440" color-interpolation-filters="sRGB"><feGaussianBlur stdDeviation="8"/></filter>
<filter id="soft14" filterUnits="userSpaceOnUse" x="-190" y="-220" width="380" height="440" color-interpolation-filters="sRGB"><feGaussianBlur stdDeviation="14"/></filter>
<filter id="soft22" filterUnits="userSpaceOnUse" x="-190" y="-220" width="380" height="440" color-interpolation-filters="sRGB"><feGaussianBlur stdDeviation="22"/></filter>
<filter id="clay" filterUnits="userSpaceOnUse" x="-170" y="-205" width="340" height="410" color-interpolation-filters="sRGB">
  <feColorMatrix type="luminanceToAlpha" result="relief"/>
  <feDiffuseLighting in="relief" surfaceScale="62" diffuseConstant="1.08" lighting-color="#fff">
    <feDistantLight azimuth="232" elevation="47"/>
  </feDiffuseLighting>
  <feGaussianBlur stdDeviation="1.3"/>
  <feComponentTransfer>
    <feFuncR type="table" tableValues=".16 .31 .52 .72 .88 .98"/>
    <feFuncG type="table" tableValues=".22 .38 .57 .74 .87 .97"/>
    <feFuncB type="table" tableValues=".22 .33 .43 .55 .68 .84"/>
  </feComponentTransfer>
</filter>
<filter id="shadow" x="-.3" y="-.3" width="1.6" height="1.6" color-interpolation-filters="sRGB">
  <feDropShadow dx="11" dy="16" stdDeviation="11" flood-color="#000" flood-opacity=".75"/>
</filter>
<linearGradient id="pooled" x1=".15" y1=".1" x2=".85" y2=".95">
  <stop offset="0" stop-color="#e4e2b2"/>
  <stop offset=".5" stop-color="#a5ab7c"/>
  <stop offset="1" stop-color="#5a6a54"/>
</linearGradient>
<g id="dent">
  <path d="M-15 22Q-18-24 0-24T15 22" fill="none" stroke="#fff" stroke-width="5" opacity=".022"/>
  <path d="M0 42Q-14 8-11-7T11-7Q14 8 0 42" fill="#000" opacity=".055"/>
</g>
<path id="whorl" fill="none" stroke="#56603c" stroke-width=".8" stroke-linecap="round" opacity=".2" d="M0 4C-2 0-1-3 1-2S3 5 0 7-5 1-3-3 4-7 5-1 5 9 1 10M-3 10C-8 6-8-3-5-7S6-11 8-3 8 9 5 12M-4 13C-11 9-11-4-7-10S8-15 11-4M11 0Q11 9 8 13M-9 12C-14 6-14-6-9-13M-6-15C1-19 11-16 14-5M-3 16Q2 17 6 15"/>
<radialGradient id="eyeball" cx=".45" cy=".6" r=".6">
  <stop offset=".45" stop-color="#f3f0cf"/>
  <stop offset="1" stop-color="#8f9468"/>
</radialGradient>
