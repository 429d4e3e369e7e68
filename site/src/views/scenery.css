.mesh { stroke: #ffffff14 }
.net { fill: none; stroke: #d5e9f0b0; stroke-width: 1.5 }
.rail { fill: none; stroke: #17324388; stroke-width: 1.5 }
.float { fill: #10232f }
.weight { fill: #6b8796; stroke: #6b8796 }
.feeding { fill: #46c9a214; stroke: #46c9a280; stroke-dasharray: 3 5 }

.pipe, .bore { fill: none; stroke-linejoin: round }
.pipe { stroke: #173243; stroke-width: 9 }
.bore { stroke: #f4f7f8; stroke-width: 6 }
.blower { fill: #8aa0ad; stroke: #173243; stroke-width: 4 }
.blower.on { fill: #f6c445 }

.salmon { animation: swim 70s ease-in-out infinite, turn 70s linear infinite }
@keyframes swim { 0%, 100% { translate: -190px } 50% { translate: 190px } }
@keyframes turn { 0%, 100% { scale: 0 1 } 3%, 47% { scale: 1 1 } 53%, 97% { scale: -1 1 } }

/* The fish are held in mid-swim, since it's the animation that spreads them across the pen. */
@media (prefers-reduced-motion: reduce) { .salmon { animation-play-state: paused } }
