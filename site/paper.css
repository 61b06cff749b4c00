/* What's drawn on the paper, where a length of 100 is a millimetre. The paper is always light. */

:root {
  --paper: #fffcf4;
  --ink: #1c2033;
}

#paper { display: block; width: 100%; background: var(--paper); user-select: none }
#paper.writable { cursor: crosshair; touch-action: none }

.ruling rect { fill: #b8935a; opacity: 0.08 }
.ruling path { fill: none; stroke: #d9ccb4; stroke-width: 14 }
.ruling .slant-guides { stroke: #ebe2d0 }
.ruling .guide-t_line { stroke-dasharray: 40 90 }
.ruling .guide-base { stroke: #b09c78; stroke-width: 20 }

.ink { fill: var(--ink); stroke: var(--ink); stroke-width: 10; stroke-linejoin: round }
