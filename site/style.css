@import "stet/look";
@import "./paper.css";

@palette { color: #a3312a; gray: warm; buttons: ink }

:root {
  --font-heading: "Iowan Old Style", "Palatino Linotype", Palatino, Georgia, "Liberation Serif", serif;
  --radius: 7px;
  --desk: light-dark(#efe9de, #1d1a17);
}

body { background: var(--desk) }

/* The frame */

.studio { max-width: 1560px; margin-inline: auto; padding: 0 24px 40px }
.masthead { display: flex; flex-wrap: wrap; align-items: center; gap: 8px 28px; padding-block: 14px }
.masthead h1 { margin: 0; font-size: 1.6rem; font-style: italic; font-weight: 400 }

.step { display: grid; grid-template-columns: minmax(0, 1fr) 350px; gap: 20px 24px; align-items: start }
.table-top, aside, aside section { display: grid; grid-template-columns: minmax(0, 1fr); gap: 12px }
aside section { padding: 16px; border-radius: 10px; background: var(--card); box-shadow: 0 1px 2px #0002 }
aside p { margin: 0; color: var(--muted-foreground) }
h2 { margin: 0; font-size: 1.25rem; font-weight: 600 }

.with-value { display: flex; justify-content: space-between; gap: 8px }
.segmented { display: flex; width: 100% }
.segmented > button { flex: auto; padding-inline: 4px }

/* The paper lies on the desk, and slides within its mount when the screen is narrow. */

.mount { overflow: clip; border-radius: 3px; box-shadow: 0 1px 2px #0003, 0 10px 28px -10px #3b2a1266 }
.slid { position: relative }
.slide { display: none }

@media screen and (max-width: 1000px) {
  .step { grid-template-columns: minmax(0, 1fr) }
}

@media screen and (max-width: 700px) {
  .studio { padding-inline: 12px }
  .slid { width: 720px }
  .slide { display: grid }
}
