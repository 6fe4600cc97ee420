<style>
text { font: 14px "Liberation Sans", Helvetica, Arial, sans-serif; fill: #22313f }
.headline { font: 23px Georgia, "Liberation Serif", serif }
.summary { font-size: 15px; fill: #52616e }
.label, .number { font-weight: bold; fill: #22313f }
.small { font-size: 12px; fill: #66737e }
.end { text-anchor: end }
.chord { font-weight: bold; fill: #8a5a2b }
.paper { fill: #f6f2e9 }
.panel { fill: #fff }
.grid { fill: none; stroke: #b9c3ca }
.curve { fill: none; stroke: #1f7fb8; stroke-width: 2.5; stroke-linejoin: round }
.water { fill: #1f7fb8 }
.muted { fill: #b9c3ca }
.stray { fill: #fff; stroke: #d9532c; stroke-width: 3 }
.bass { fill: #5b3a1a }
.strum { stroke: #c08a45; stroke-width: 2 }
</style>
