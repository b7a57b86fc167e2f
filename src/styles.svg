<style>
text { font-family: Georgia, 'DejaVu Serif', serif; fill: #33291c }
.title { font-weight: bold }
.caption { font-size: 22px; fill: #fdf8ec }
.number { font-size: 24px; font-weight: bold; text-anchor: middle; fill: #22392d }
.scene { clip-path: url(#page) }
.edge, .rope, .glow, .guide { fill: none; stroke-linejoin: round }
.edge { stroke: #4a3116; stroke-width: 106 }
.rope { stroke: #d3a35c; stroke-width: 88; marker-start: url(#joint); marker-mid: url(#lay); marker-end: url(#joint) }
.glow { stroke: #4aa8e0; stroke-width: 190; stroke-linecap: round; opacity: .55 }
.guide { stroke: #c8372d; stroke-width: 20; stroke-linecap: round; stroke-dasharray: 1 45; opacity: .6 }
.standing { fill: #35684f; stroke: #16301f; stroke-width: 8 }
.moving { fill: #dc3d30; stroke: #6b150f; stroke-width: 8 }
.bark { fill: url(#bark); stroke: #3b2a1c; stroke-width: 8 }
.grain { fill: url(#grain); stroke: #3b2a1c; stroke-width: 8 }
.pencil { fill: none; stroke: #8d6128; stroke-width: 20 }
.tag { fill: #f2c14e; stroke: #4a3116; stroke-width: 6 }
.label { font-size: 76px; font-weight: bold; text-anchor: middle }
</style>
<defs>
<clipPath id="page"><rect width="960" height="720"/></clipPath>
<g id="strand" fill="none" stroke-linecap="round">
<path d="M-22-41C-4-28 4 28 22 41" stroke="#8d6128" stroke-width="6"/>
<path d="M10-24Q17-8 22 12" stroke="#efcf94" stroke-width="10"/>
</g>
<marker id="lay" markerUnits="userSpaceOnUse" orient="auto" overflow="visible"><use href="#strand"/></marker>
<marker id="joint" markerUnits="userSpaceOnUse" orient="auto" overflow="visible"><path d="M0-44V44" stroke="#d3a35c" stroke-width="8"/><use href="#strand"/></marker>
<linearGradient id="bark"><stop stop-color="#5d4630"/><stop offset=".35" stop-color="#94765a"/><stop offset="1" stop-color="#4d3927"/></linearGradient>
<radialGradient id="grain" r=".085" spreadMethod="repeat"><stop offset=".7" stop-color="#c2a786"/><stop offset="1" stop-color="#9c7e5c"/></radialGradient>
</defs>
