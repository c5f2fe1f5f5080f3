<filter id="open" filterUnits="userSpaceOnUse" x="-170" y="-205" width="340" height="410" color-interpolation-filters="sRGB">
  <feGaussianBlur in="SourceGraphic" stdDeviation="5.5"/>
  <feComponentTransfer result="bleed"><feFuncA type="table" tableValues="0 .55 .7 .75 .8"/></feComponentTransfer>
  <feOffset in="SourceAlpha" dx=".9" dy="1.1"/>
  <feColorMatrix values="0 0 0 0 1 0 0 0 0 1 0 0 0 0 .86 0 0 0 .4 0" result="lip"/>
  <feColorMatrix in="SourceGraphic" values=".3 0 0 0 0 0 .3 0 0 0 0 0 .3 0 0 0 0 0 1 0"/>
  <feOffset dx="-.7" dy="-.8" result="wall"/>
  <feMerge><feMergeNode in="bleed"/><feMergeNode in="lip"/><feMergeNode in="wall"/><feMergeNode in="SourceGraphic"/></feMerge>
</filter>
<filter id="sealed" filterUnits="userSpaceOnUse" x="-170" y="-205" width="340" height="410" color-interpolation-filters="sRGB">
  <feGaussianBlur in="SourceGraphic" stdDeviation="4"/>
  <feComponentTransfer result="bleed"><feFuncA type="linear" slope=".9"/></feComponentTransfer>
  <feGaussianBlur in="SourceGraphic" stdDeviation=".8"/>
  <feComponentTransfer result="vein"><feFuncA type="linear" slope=".72"/></feComponentTransfer>
  <feMerge><feMergeNode in="bleed"/><feMergeNode in="vein"/></feMerge>
</filter>
