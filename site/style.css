@import "stet/look";
@import "./paper.css";

@palette { color: #a3312a; gray: warm; buttons: ink }

:root {
  --font-heading: "Iowan Old Style", "Palatino Linotype", Palatino, Georgia, "Liberation Serif", serif;
  --radius: 7px;
  --desk: light-dark(#efe9de, #0d0b0a);
}

html, body { background: var(--desk) }

/* The frame */

.studio { max-width: 1560px; margin-inline: auto; padding: 0 24px 40px }
.masthead { display: flex; flex-wrap: wrap; align-items: center; gap: 8px 28px; padding-block: 12px; margin-bottom: 14px; border-bottom: 1px solid #8883 }
.masthead h1 { margin: 0 0 -8px; --ink: var(--foreground) }
.masthead h1 svg { display: block; width: 210px }
.masthead [role=tablist] { border: 0; box-shadow: none }
.masthead [role=tab] { font: 1.2rem var(--font-heading) }
.masthead .ink { stroke-width: 26 }
.masthead .row, .sheet-bar .row { --gap: 2px }

.welcome { margin: 0 4px 12px; color: var(--muted-foreground); font: 1.08rem var(--font-heading) }
.welcome b { color: var(--foreground) }

.step { display: grid; grid-template-columns: minmax(0, 1fr) 350px; grid-template-rows: auto 1fr; gap: 12px 24px; padding: 0; align-items: start }
.table-top, aside, aside section { display: grid; grid-template-columns: minmax(0, 1fr); gap: 12px }
aside { grid-row: span 2 }
.step section { padding: 16px; border-radius: 10px; background: var(--card); box-shadow: 0 1px 2px #0002 }
aside p { margin: 0; color: var(--muted-foreground) }
h2 { margin: 0; font: 600 1.3rem var(--font-heading); letter-spacing: 0 }

.pair { display: grid; grid-template-columns: 1fr 1fr; gap: 12px }
.with-value { display: flex; align-items: center; justify-content: space-between; gap: 8px }
.segmented { display: flex; width: 100% }
.segmented > button { flex: auto; padding-inline: 4px }

.sheet-bar { display: flex; flex-wrap: wrap; align-items: center; gap: 4px 12px }
.sheet-bar > input { flex: 1 1 16rem; width: auto; padding-inline: 4px; border-color: transparent; background: none; box-shadow: none; font: italic 1.35rem var(--font-heading) }
.sheet-bar label { margin-right: 10px }
.sheet-bar > input:hover { border-color: var(--border) }
.earlier-try span { max-width: 13rem; overflow: hidden; text-overflow: ellipsis }
.tries { max-width: min(26rem, 90vw) }
.tries span { display: grid; padding-block: 4px; overflow-wrap: anywhere; white-space: normal }

/* Labelling */

/* Selecting resizes the panels, and that mustn't bring in a scrollbar or shift the scroll. */
html { scrollbar-gutter: stable }
.prop { position: absolute; width: 1px; height: 100vh; visibility: hidden }
.step:has(.prop) { overflow-anchor: none }

.label-buttons, .select-buttons { display: flex; flex-wrap: wrap; gap: 8px }
.label-buttons button { flex: auto; min-height: 46px; background: var(--card); box-shadow: 0 1px 2px #0003; font-size: 1rem }
.label-buttons [aria-pressed=true] { box-shadow: inset 0 0 0 2px var(--ghost) }
.trimmer { display: flex; flex: 1 1 14rem; align-items: center; gap: 12px; padding-inline: 12px }
.trimmer > div { flex: 1 }
#selected { outline: none }
.aim { display: grid; gap: 4px }
@media (pointer: coarse) { kbd { display: none } }
:is(.label-buttons, .tally) i { flex: none; width: 12px; height: 12px; border-radius: 50%; background: var(--tone) }
.tally { display: flex; flex-wrap: wrap; gap: 6px 18px; margin: 0; padding: 0; list-style: none }
.tally li { display: flex; align-items: center; gap: 6px }
.reading b { color: var(--foreground) }
.reading.departs b { color: var(--primary-text) }

/* The gauges and the table */

.gauges { display: grid; grid-template-columns: repeat(auto-fit, minmax(230px, 1fr)); gap: 12px; margin-top: 6px }
.gauges section { display: flex; align-items: center; justify-content: space-between; gap: 8px }
.gauges div { display: grid; gap: 2px }
.gauges small { color: var(--muted-foreground) }
.gauges svg { flex: 0 1 120px; min-width: 70px }
.allowed { fill: var(--ghost); opacity: 0.2 }
.tick { stroke: var(--foreground); stroke-width: 1.2; stroke-linecap: round; opacity: 0.5 }
.tick.departs { stroke: #dc4a3d; stroke-width: 1.6; opacity: 1 }
.ledger { --background: var(--card); display: grid; grid-template-columns: minmax(0, 1fr); gap: 8px }

/* The notes beside the sheet */

.notes { display: grid; margin: -4px -8px -6px; padding: 0; list-style: none; outline: none }
.notes li { display: flex; align-items: start; gap: 10px; padding: 6px 8px; border-radius: var(--radius) }
.notes li:hover { background: var(--muted) }
.notes li > div { display: grid; flex: 1; justify-items: start; min-width: 0; overflow-wrap: anywhere }
.notes small { color: var(--muted-foreground); line-height: 1.35 }
.mark { flex: none; min-width: 22px; border-radius: 11px; background: var(--tone); color: white; font: 700 12px/22px var(--font-sans); text-align: center }
.loupe { flex: none; width: 62px; height: 62px; border: 1px solid var(--border); border-radius: 8px; background: var(--paper) }
.notes q { font: italic 1.05rem/1.25 var(--font-heading); quotes: none }
.note-buttons { display: flex; gap: 12px }
.note-buttons .link { color: var(--muted-foreground); font-size: 0.78rem }
.remark-form { display: flex; flex-direction: row; gap: 8px }
.remark-form input { flex: 1; min-width: 0 }
.legend { display: flex; align-items: center; gap: 6px; font-size: 0.8rem }
.legend i { width: 20px; height: 6px; border-radius: 3px }
.strayed { background: var(--departure); opacity: 0.5 }
.belonged { margin-left: 10px; background: var(--ghost) }

.notes .badge { margin-inline-start: 6px }

/* Since last time */

#since { display: grid; gap: 10px }
#since p { margin: 0; color: var(--muted-foreground); overflow-wrap: anywhere }
#since :is(ul, ol) { margin: 0; padding: 0; list-style: none }
.measures { display: flex; flex-wrap: wrap; gap: 4px 28px; font-weight: 600 }
.follow-ups { display: grid; grid-template-columns: repeat(auto-fill, minmax(270px, 1fr)); gap: 14px 24px }
.follow-ups li { display: flex; align-items: center; gap: 6px; break-inside: avoid; counter-increment: list-item }
.follow-ups li::before { content: counter(list-item); color: var(--muted-foreground); font-weight: 700 }
.follow-ups li > div { display: grid; flex: 1; justify-items: start; gap: 2px; margin-inline-start: 4px }
.follow-ups figure { display: grid; margin: 0; --tone: var(--ghost) }
.follow-ups .departure { --tone: var(--departure) }
.follow-ups .unmeasured { --tone: gray }
.follow-ups figcaption { margin: 0; color: var(--muted-foreground); font-size: 0.75rem; text-align: center }

/* The list of sheets */

.sheets { display: grid; gap: 6px; margin: 0; padding: 0; list-style: none; outline: none }
.sheets li { display: flex; align-items: center; padding: 6px; border-radius: var(--radius) }
.sheets li.current, .sheets li:hover { background: var(--muted) }
.sheets .plain { display: flex; flex: 1; align-items: center; justify-content: start; gap: 12px; text-align: start; white-space: normal }
.sheets .plain svg { flex: none; width: 126px; height: 70px; background: var(--paper); box-shadow: 0 1px 3px #0004 }
.sheets .ink { stroke-width: 50 }
.sheets span { display: grid; overflow-wrap: anywhere }
.sheets small { color: var(--muted-foreground) }

/* The paper lies on the desk, and slides within its mount when the screen is narrow. */

.mount { overflow: clip; border-radius: 3px; box-shadow: 0 1px 2px #0003, 0 10px 28px -10px #3b2a1266 }
.slid { position: relative }
.slide { display: none }

@media screen and (max-width: 1000px) {
  .step { grid-template-columns: minmax(0, 1fr) }
}

@media screen and (max-width: 700px) {
  .studio { padding-inline: 12px }
  .masthead { gap: 4px 12px; justify-content: space-between }
  .masthead h1 svg { width: 140px }
  .masthead .row { flex: 1 0 100%; justify-content: space-between }
  .slid { width: 720px }
  .slide { display: grid }

  /* This margin keeps the zoom buttons off the last line. */
  .zoomable-frame #paper { padding-bottom: 44px }
}

/* A printout has the sheet at its true size, however it's zoomed, with the notes below it. */

@page { margin: 14mm }

@media print {
  html, body { background: none; print-color-adjust: exact }
  .studio { width: 180mm; padding: 0 }
  .masthead, .welcome, .prop, .sheet-bar .row, .step button, .step .controls, .ledger { display: none }
  .step { grid-template-columns: minmax(0, 1fr) }
  .step section { padding: 4px 0; background: none; box-shadow: none }
  .mount { box-shadow: none; outline: 1px solid #d9ccb4 }
  .mount div { transform: none !important; translate: none !important; scale: none !important }
  .gauges { grid-template-columns: repeat(3, 1fr); gap: 24px }
  .gauges svg { flex-basis: 80px }
  aside { grid-template-columns: 1fr 1fr; gap: 28px; align-items: start }
  .notes li { break-inside: avoid }
  .loupe { width: 48px; height: 48px }
}
