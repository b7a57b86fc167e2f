<style>
.second-rope { fill: none; stroke-linejoin: round; stroke: #a568c4; stroke-width: 88; marker-start: url(#second-joint); marker-mid: url(#second-lay); marker-end: url(#second-joint) }
.second-pencil { fill: none; stroke: #8f4bb0; stroke-width: 20 }
.resting { fill: #f4ecd8; stroke: #4a3116; stroke-width: 8 }
</style>
<defs>
<g id="second-strand" fill="none" stroke-linecap="round">
<path d="M-22-41C-4-28 4 28 22 41" stroke="#63347d" stroke-width="6"/>
<path d="M10-24Q17-8 22 12" stroke="#d0a6e4" stroke-width="10"/>
</g>
<marker id="second-lay" markerUnits="userSpaceOnUse" orient="auto" overflow="visible"><use href="#second-strand"/></marker>
<marker id="second-joint" markerUnits="userSpaceOnUse" orient="auto" overflow="visible"><path d="M0-44V44" stroke="#a568c4" stroke-width="8"/><use href="#second-strand"/></marker>
</defs>
