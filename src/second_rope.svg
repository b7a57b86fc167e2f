<style>
.second-pencil { fill: none; stroke: #8f4bb0; stroke-width: 20 }
.resting { fill: #f4ecd8; stroke: #4a3116; stroke-width: 8 }
</style>
