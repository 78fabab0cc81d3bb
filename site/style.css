@import "stet/look";
@import "./large_text.css";

@palette { color: #9a5b22; gray: warm; buttons: ink }

:root {
  --font-heading: "Iowan Old Style", "Palatino Linotype", Palatino, Georgia, serif;
  --radius: 10px;
  --paper: light-dark(#f8f1e4, #201b18);
  --sheet: light-dark(#fffdf8, #2b2521);
  --seam: light-dark(#dccbb0, #51463c);
  --alba: light-dark(#b23a55, #f291a6);
  --basil: light-dark(#1c6f78, #6fc9d1);
  --on-knitter: light-dark(#fff, #201b18);
  --good: light-dark(#386b26, #9fd487);
  --bad: light-dark(#a8430f, #ffab78);
  --hint: light-dark(#a87408, #f2c14e);
}

html, body { background: var(--paper) }
h1, h2, h3 { font-family: var(--font-heading) }

/* Whatever belongs to one knitter takes their color from --knitter. */
.by-alba { --knitter: var(--alba) }
.by-basil { --knitter: var(--basil) }

.panel {
  display: grid;
  grid-template-columns: minmax(0, 1fr);
  gap: 0.75rem;
  padding: clamp(0.65rem, 2vw, 1rem);
  border: 1px solid var(--seam);
  border-radius: 16px;
  background: var(--sheet);
}

.panel h3 { font-size: 1.2rem }
.panel :is(h3, h4, p) { margin: 0 }
.good { color: var(--good) }
.bad { color: var(--bad) }

/* The beads under the room, for a trial or a watched theory. */
.progress { display: flex; justify-content: center }

/* In its usual corner, a toast would cover the trial that it points to. */
.toasts { --toasts-inset: 4rem 1rem auto auto }

/* A contrast theme takes away the colors that show a mark, the open scarf and the current trial, so
   those get the theme's own fill. Their focus ring then has to be given a theme's color too. */
@media (forced-colors: active) {
  .guess label.chosen,
  .masthead nav a:is([aria-current], .current),
  .entry[aria-current="true"] .icon {
    forced-color-adjust: none;
    background: Highlight;
    color: HighlightText;
  }

  :is(.masthead nav a, .entry .icon):focus-visible { outline-color: CanvasText }
}

@media (prefers-reduced-motion: reduce) {
  * { animation: none !important; transition: none !important }
}
