.medallion {
  flex: none;
  width: var(--medal-size, 1.75rem);
  height: var(--medal-size, 1.75rem);
  stroke: var(--ink);
  stroke-width: 2;
  stroke-linejoin: round;
}

.gold { --rim: #e5a523; --field: #ffd75e; --relief: #fff6d6 }
.silver { --rim: #97a3b5; --field: #c9d2de; --relief: #fff }
.bronze { --rim: #96522a; --field: #c67c48; --relief: #f5cda6 }

.ribbon { fill: #1d6590 }
.rim { fill: var(--rim) }
.field { fill: var(--field); stroke-opacity: 0.45 }
.relief { fill: var(--relief); stroke-width: 2.4 }
.relief circle { fill: var(--ink); stroke: none }

.award { display: inline-flex; align-items: center; gap: 0.4em; text-align: start }
.hints { display: inline-block }
