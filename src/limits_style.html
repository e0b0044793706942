<style>
.limits { color: #00838f }
.corner { stroke: currentColor; stroke-width: 3; opacity: 0.4 }
.judged { fill: none; stroke: currentColor; stroke-width: 2.5; stroke-linecap: round; stroke-dasharray: 0.1 5 }
</style>
