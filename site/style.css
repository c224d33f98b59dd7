@import "stet/look";

@palette { color: #a83e2c; gray: warm }

:root {
  --font-heading: "Iowan Old Style", "Palatino Linotype", Palatino, Georgia, "Liberation Serif", serif;
  --radius: 10px;
  --linen: light-dark(#f7f1e7, #1b1715);
  --paper: light-dark(#fffdf9, #27211e);
  --cloth: light-dark(#f5ecdc, #e6dac6);
  --wood: light-dark(#d9b684, #8d7048);
  --proposed: light-dark(#b4492f, #f0957c);
  --asked: light-dark(#34599c, #9dbaf2);
  --locked: light-dark(#1f6b5c, #74cdb8);
}

h1, h2, h3 { font-family: var(--font-heading) }

@media screen {
  html, body { background: var(--linen) }
}

.code {
  flex: none;
  padding: 0.05rem 0.35rem;
  border-radius: 4px;
  background: color-mix(in srgb, var(--wood) 28%, transparent);
  font: 600 0.75rem/1.5 ui-monospace, monospace;
}

.toolbar { display: flex; flex-wrap: wrap; align-items: center; justify-content: space-between; gap: 0.75rem 1.5rem }

/* A screen's work goes on the left, and what explains it goes in panels on the right. */
.workbench { display: grid; grid-template-columns: minmax(0, 1fr); align-items: start; gap: 1rem }

@media (width >= 60rem) {
  .workbench { grid-template-columns: minmax(0, 1fr) 20rem }
}

.panel { padding: 1rem 1.1rem; border: 1px solid var(--border); border-radius: 14px; background: var(--paper) }
.panel tr { --row-background: var(--paper) }
.panel h2 { margin: 0; font-size: 1.25rem }

/* A question can have a paragraph for each member. They scroll, so its title and buttons stay in view. */
dialog p { max-height: 55dvh; overflow-y: auto; white-space: pre-line; overflow-wrap: anywhere }

/* Notices keep off the lists of members. Those are in the left column, apart from "No trade yet",
   so under Loops the notices go in one row along the foot of the cards. */
@media (width >= 60rem) {
  .toasts.under-cards {
    --toasts-inset: auto auto 1rem 1rem;
    display: flex;
    align-items: end;
    gap: 0.5rem;
    width: auto;
    max-width: calc(min(100vw, 50vw + 42rem) - 24.5rem);
  }

  .under-cards .toast { flex: 0 1 21rem; min-width: 0 }
}

/* One column leaves no room beside it. The row scrolls sideways, and the page can scroll clear of it. */
@media (width < 60rem) {
  .toasts:has(.toast) { --toasts-inset: auto 0 0 0; display: flex; align-items: end; gap: 0.5rem; width: auto; max-width: none; padding: 0.5rem; overflow-x: auto }
  .toast { flex: 0 0 min(21rem, 90%) }
}

@media print {
  .screen-only, .toasts { display: none !important }
}
