/* What's drawn on the paper, where a length of 100 is a millimetre. The paper is always light. */

:root {
  --paper: #fffcf4;
  --ink: #1c2033;
  --departure: #c9372c;
  --ghost: #00a394;
  --remark: #7147b8;
}

#paper { display: block; width: 100%; background: var(--paper); user-select: none }
#paper.writable { cursor: crosshair; touch-action: none }

.ruling rect { fill: #b8935a; opacity: 0.08 }
.ruling path { fill: none; stroke: #d9ccb4; stroke-width: 14 }
.ruling .slant-guides { stroke: #ebe2d0 }
.ruling .guide-t_line { stroke-dasharray: 40 90 }
.ruling .guide-base { stroke: #b09c78; stroke-width: 20 }

.ink { fill: var(--ink); stroke: var(--ink); stroke-width: 10; stroke-linejoin: round }

.beneath .ink { opacity: 0.13 }
.beneath .ghost-stroke { opacity: 0.45 }

/* Labels */

.part-stem { --tone: #3d8bf2 }
.part-oval { --tone: #f08a1c }
.part-join { --tone: #4cb04f }
.part-gap { --tone: #8c7a5b }
.part-matched { --tone: #00796e }
.part-space, .selectable .calipers { --tone: #d6268c }

#paper.selectable { touch-action: none }
#paper.over-ink { cursor: pointer }

#paper :is(.label, .hovered, .selection, .selection-edge) { fill: none; stroke-linecap: round; stroke-linejoin: round }
#paper .label { stroke: var(--tone); stroke-width: 160; opacity: 0.5 }
.hovered { stroke: #ffe45c; stroke-width: 290; opacity: 0.55 }
.selection { stroke: #ffe45c; stroke-width: 300 }
.selection-edge { stroke: #7a5b00; stroke-width: 350 }
.found-gap { fill: #8c7a5b; opacity: 0.16 }
.marked-gap { fill: #8c7a5b; opacity: 0.8 }
.matched-space { fill: var(--tone) }
.matched-space path { opacity: 0.25 }
.matched-space text { font: italic 300px var(--font-heading); text-anchor: middle }
.caret { fill: #ffe45c66; stroke: #7a5b00; stroke-width: 25 }

/* Notes */

.departure { --tone: var(--departure) }
.remark { --tone: var(--remark) }

.wash, .ghost-stroke, .calipers, .leader { fill: none; stroke: var(--tone); stroke-linecap: round; stroke-linejoin: round }
.wash { stroke-width: 190; opacity: 0.36 }
.calipers { stroke-width: 26 }
.leader { stroke-width: 18 }
.ghost-stroke { stroke: var(--ghost); stroke-width: 76; opacity: 0.82 }

.loupe .ink { opacity: 0.4 }

.tag rect { fill: var(--paper); opacity: 0.88 }
.tag circle, .tag-caption { fill: var(--tone) }
.tag-mark { fill: white; font: 700 270px var(--font-sans); text-anchor: middle }
.tag-caption { font: italic 300px var(--font-heading) }

.note { transition: opacity 0.15s }
.spotlighting .note:not(.spotlit) { opacity: 0.12 }

/* A ghost is written in, the way that its stroke was drawn. */
@media screen and (prefers-reduced-motion: no-preference) {
  #paper .ghost-stroke { animation: write-in 0.9s ease-in-out }
}

@keyframes write-in {
  from { stroke-dasharray: 0 2 }
  to { stroke-dasharray: 1 2 }
}
