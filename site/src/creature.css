.picture { display: block; width: 100%; height: 100%; overflow: hidden }

.sea { fill: #0b4a7a; fill-opacity: 0.28; stroke: #fff; stroke-opacity: 0.35; stroke-width: 0.8 }
.cloud { fill: #fff }
.bubbles { fill: #fff2; stroke: #fff9; stroke-width: 0.7 }

.creature, .egg { stroke: #1b1f3b; stroke-width: 1.1; stroke-linejoin: round; stroke-linecap: round }
.detail { fill: none; stroke-width: 0.75; stroke-opacity: 0.7 }
.legs { fill: none; stroke: #b4541e; stroke-width: 1.7 }
.beak { fill: #ffb92e }
.eye { fill: #fff; stroke-width: 0.7 }
.pupil { fill: #1b1f3b; stroke: none }

.egg path { fill: #f8f2e2 }
.egg circle { fill: #a98c62; stroke: none }
