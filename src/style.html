<style>
text { font-family: Helvetica, Arial, "Liberation Sans", sans-serif; font-size: 15px; fill: #22303c }
path, polyline { fill: none; stroke-linecap: round; stroke-linejoin: round }
.paper { fill: #f6f4ee }
.disc { fill: #fff; stroke: #55636f; stroke-width: 1.5 }
.minor { stroke: #d0d9e0; stroke-width: 0.7 }
.major { stroke: #a3b0bb; stroke-width: 1 }
.center { fill: #22303c }
.ohms { font-size: 12px; fill: #66737f }
.inside { stroke: #fff; stroke-width: 4; stroke-linejoin: round; paint-order: stroke }
.bare { color: #d1462f }
.matched { color: #1565c0 }
.sweep { stroke: currentColor; stroke-width: 1.5; opacity: 0.7 }
.band { stroke: currentColor; stroke-width: 4.5 }
.low { fill: #fff; stroke: currentColor; stroke-width: 2 }
.high { fill: currentColor; stroke: currentColor; stroke-width: 2 }
.worst { fill: none; stroke: currentColor; stroke-width: 1; stroke-dasharray: 5 5; opacity: 0.7 }
.part1 { color: #1b8a5a }
.part2 { color: #8e44ad }
.arc { stroke: currentColor; stroke-width: 2.5; stroke-linecap: butt }
.part2 .arc { stroke-width: 3; stroke-dasharray: 8 5 }
.arrow, .badge { fill: currentColor }
.number { font-size: 13px; font-weight: bold; fill: #fff; text-anchor: middle }
.neutral { color: #55636f }
.title { font-size: 26px; font-weight: bold }
.strong { font-weight: bold }
.quiet { fill: #55636f }
.warning { fill: #9a5b00 }
.cell { fill: currentColor; text-anchor: end }
.wire, .port { fill: none; stroke: #22303c; stroke-width: 1.5 }
.joint { fill: #22303c }
.symbol { stroke: currentColor; stroke-width: 2.5 }
.value { font-weight: bold; fill: currentColor; text-anchor: middle }
.caption { font-size: 13px; fill: #55636f; text-anchor: middle }
</style>
