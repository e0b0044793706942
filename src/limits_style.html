<style>
.limits { color: #00838f }
.corner { stroke: currentColor; stroke-width: 3; opacity: 0.4 }
.judged { fill: none; stroke: currentColor; stroke-width: 1.5 }
</style>
