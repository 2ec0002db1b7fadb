.picture { display: block; width: 100%; height: 100%; overflow: hidden }

.sea { fill: #0b4a7a; fill-opacity: 0.28; stroke: #fff; stroke-opacity: 0.35; stroke-width: 0.8 }
.cloud { fill: #fff }
.bubbles { fill: #fff2; stroke: #fff9; stroke-width: 0.7 }

.creature, .egg { stroke: #1b1f3b; stroke-width: 1.1; stroke-linejoin: round; stroke-linecap: round }
.detail { fill: none; stroke-width: 0.75; stroke-opacity: 0.7 }
.legs { fill: none; stroke: #b4541e; stroke-width: 1.7 }
.beak { fill: #ffb92e }
.eye { fill: #fff; stroke-width: 0.7 }
.pupil { fill: #1b1f3b; stroke: none }

.egg path { fill: #f8f2e2 }
.egg circle { fill: #a98c62; stroke: none }

/* Inside anything that's `lively`, a creature swims or flies for a few seconds, after `--delay`. */
.tail { transform-origin: 30px 50px }
.near-wing, .far-wing { transform-origin: 58px 48px }

@media (prefers-reduced-motion: no-preference) {
  :global(.lively) .swimmer { animation: bob 1.6s ease-in-out var(--delay, 0s) 4 }
  :global(.lively) .tail { animation: swish 0.8s ease-in-out var(--delay, 0s) 8 }
  :global(.lively) .near-wing, :global(.lively) .far-wing {
    animation: flap 0.8s ease-in-out var(--delay, 0s) 8;
  }
}

@keyframes bob { 50% { transform: translate(1.5px, -3px) } }
@keyframes swish { 50% { transform: scaleX(0.72) rotate(5deg) } }
@keyframes flap { 50% { transform: rotate(-10deg) scaleY(0.55) } }
