/* In all these styles, the window's width and whatever holds words are measured by the text's size.
   The window's height isn't, since with large text the page may run past the bottom, and scroll. */
main { display: flex; flex-direction: column; height: 100dvh; background: var(--night); color: var(--cream); }
header { display: flex; align-items: center; gap: 6px 20px; padding: 8px 20px; }
h1 { margin: 0; color: var(--gold); font-size: 1.25rem; font-style: italic; font-weight: 900; }
header button { flex: none; border: 0; background: var(--panel); color: inherit; font-weight: 700; }
header button:hover { filter: brightness(1.15); }
.tip { flex: 1; margin: 0; font-size: 0.9rem; line-height: 1.25; }

.score { display: flex; gap: 22px; margin: 0 0 0 auto; text-align: center; white-space: nowrap; }
.score dt { color: var(--dim); font-size: 0.68rem; letter-spacing: 0.1em; text-transform: uppercase; }
.score dd { margin: 0; font-size: 1.15rem; font-weight: 800; line-height: 1.1; }

@media (max-width: 65.625em) {
  header { flex-wrap: wrap; gap: 6px 10px; padding: 8px 12px; }
  .tip { order: 3; flex-basis: 100%; }
  .score { gap: 12px; }
}

@media (max-width: 37.5em) {
  h1 { flex: 1 1 65%; font-size: 1.15rem; }
  #mornings, .score { order: 2; }
}

/* A short phone leaves the title to screen readers, and gives its room to the picture. */
@media (max-width: 48.75em) and (max-height: 780px) {
  header { gap: 2px 8px; padding-block: 4px; }
  h1 { position: absolute; width: 1px; height: 1px; overflow: hidden; clip-path: inset(50%); }
  #mornings { flex: 1 1 0; max-width: max-content; padding: 0 8px; line-height: 1.1; white-space: normal; }
  .tip { flex-basis: calc(100% - 6.875rem); font-size: 0.85rem; line-height: 1.15; }
  header .row { order: 4; }
  .score { gap: 8px; }
  .score dt { font-size: 0.72rem; letter-spacing: 0; text-transform: none; }
  .score dd { font-size: 1.05rem; }
}

@media (width < 30em) and (max-height: 600px) {
  header button { min-height: 34px; max-height: 2.125rem; }
  #mornings { height: 2.125rem; line-height: 1; }
  .tip { font-size: 0.75rem; }
}

@media (max-height: 480px) {
  header { padding-block: 2px; }
  header button { min-height: 36px; max-height: 2.25rem; }
  .tip { display: none; }
}

/* With no tip, even the narrowest header has just one line. */
@media (width < 30em) and (max-height: 480px) {
  header { flex-wrap: nowrap; gap: 6px; padding-inline: 6px; }
  header .row { flex: none; gap: 2px; }
  header .row button { width: 1.875rem; min-width: 0; }
  #mornings { min-width: 0; padding: 0 4px; gap: 0.125rem; font-size: 0.8rem; }
}

/* Only large text leaves this little room. */
@media (width < 20em) {
  header { flex-wrap: wrap; }
  #mornings { min-width: 7.25rem; font-size: 0.8rem; }
  header .row { order: 2; gap: 2px; }
  header .row button { width: 1.875rem; min-width: 0; }
  .score { order: 3; margin-left: 0; }
  .tip { order: 4; flex-basis: 100%; }
}

/* A small phone on its side has the controls beside the picture. */
@media (min-width: 480px) and (min-width: 30em) and (max-width: 48.75em) and (max-height: 480px) {
  main { display: grid; grid-template: min-content 1fr min-content min-content / minmax(0, 1fr) max(176px, 11rem); }
  header { grid-column: 1 / -1; }
}
