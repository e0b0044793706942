<style>
text { font-family: Helvetica, Arial, "Liberation Sans", sans-serif; font-size: 15px; fill: #22303c }
path, polyline { fill: none; stroke-linecap: round; stroke-linejoin: round }
.paper { fill: #f6f4ee }
.disc { fill: #fff; stroke: #55636f; stroke-width: 1.5 }
.minor { stroke: #d0d9e0; stroke-width: 0.7 }
.major { stroke: #a3b0bb; stroke-width: 1 }
.center { fill: #22303c }
.ohms { font-size: 12px; fill: #66737f }
.inside { stroke: #fff; stroke-width: 4; stroke-linejoin: round; paint-order: stroke }
</style>
