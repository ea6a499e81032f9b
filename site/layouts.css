/* All that changes with the window's size. The sheets in src/ are for a laptop.

   A window gets every layout below that it matches, and a later one overrides an earlier one. They
   go from roomy to tight: first by width, then by height, and last for large text. "Narrow" is at
   most 48.75em wide, which is 780px with the usual text, and "low" is at most 480px high.

   Widths, and whatever holds words, are measured by the text's size. Heights aren't, since with
   large text the page may run past the bottom, and scroll.

   The sheets in src/ come after this one, so each selector starts with `main` to outrank them. */

/* ---- As the window narrows, the parts rearrange. ---- */

/* Small laptop: the controls close up, to stay in one row. */
@media (width <= 68.75em) {
  main .console h2 { letter-spacing: 0; white-space: nowrap; }
  main .console { gap: 10px; padding: 0 12px 12px; }
  main .strengths button { min-width: 1.625rem; }
  main .tools button, main .pencil { width: 3.25rem; }
  main .junction button { padding: 0 10px; }
  main .launch { width: 6.5rem; padding: 0; font-size: 1.1rem; }
  main .timetable { padding: 0 12px; }
}

/* Tablet: the morning's tip gets a line of its own. */
@media (width <= 65.625em) {
  main header { flex-wrap: wrap; gap: 6px 10px; padding: 8px 12px; }
  main .tip { order: 3; flex-basis: 100%; }
  main .score { gap: 12px; }
}

/* Narrow: the controls are stacked in three rows, and the forecast starts at the left. */
@media (width <= 48.75em) {
  main .forecast { min-height: 3.9em; padding: 2px 7.75rem 0 12px; line-height: 1.2; text-align: start; }
  main .console h2 { white-space: normal; }
  main .strengths { order: -1; }
  main .strengths button { min-width: 24px; }
  main .strengths, main .dispatch { width: 100%; }
  main .tools, main .tools button { flex: auto; }
  main .junction { flex: 999 1 0; }
  main .pencil { flex: 0 1 33%; flex-direction: row; width: auto; height: 3.25rem; font-size: 1rem; }
  main .launch { flex: 1; width: auto; height: 3rem; font-size: 1.3rem; }
  main .junction button { padding-inline: 2px; }
  main #stage .zoomable-buttons { bottom: -2.5rem; }
}

/* Narrow or low: the timetable is slimmer. */
@media (width <= 48.75em), (height <= 480px) {
  main .timetable { grid-template-rows: max(38px, 2.375rem); gap: 0 6px; margin-block: 2px; }
  main .entry { min-width: 4.375rem; font-size: 0.75rem; }
}

/* Phone: the game's title gets a line of its own. */
@media (width <= 37.5em) {
  main h1 { flex: 1 1 65%; font-size: 1.15rem; }
  main #mornings, main .score { order: 2; }
}

/* Phone, or narrow and low: the timetable's entries get a line of their own. */
@media (width <= 37.5em), (width <= 48.75em) and (height <= 480px) {
  main .timetable { grid-template: minmax(1rem, auto) max(36px, 2.25rem) / minmax(0, 1fr) auto; }
  main .timetable > :first-child { grid-column: 1 / -1; }
  main .timetable p { font-size: 0.8rem; }
}

/* Slim phone: the tools and the branches shrink, to share their row. */
@media (width < 22.5em) {
  main .tools button { width: 3rem; }
  main .junction button { font-size: 0.95rem; }
}

/* ---- As it gets shorter, they give their room to the picture. ---- */

/* Narrow and not tall, or low: the controls lose their headings, and are all of one height. */
@media (width <= 48.75em) and (height <= 860px), (height <= 480px) {
  main .console h2 { display: none; }
  main .forecast { font-size: 0.875rem; line-height: 1.15; }
  main .console { gap: 6px 10px; padding-block: 2px 6px; }
  main .console button { min-height: 42px; max-height: 2.625rem; line-height: 1.1; }
  main .tools button { width: 3rem; padding: 0; }
  main .pencil { margin-bottom: 2px; }
  main .junction button { font-size: 0.95rem; }
}

/* Narrow and short: the game's title is left to screen readers. */
@media (width <= 48.75em) and (height <= 780px) {
  main header { gap: 2px 8px; padding-block: 4px; }
  main h1 { position: absolute; width: 1px; height: 1px; overflow: hidden; clip-path: inset(50%); }
  main #mornings { flex: 1 1 0; max-width: max-content; padding: 0 8px; line-height: 1.1; white-space: normal; }
  main .tip { flex-basis: calc(100% - 6.875rem); font-size: 0.85rem; line-height: 1.15; }
  main header .row { order: 4; }
  main .score { gap: 8px; }
  main .score dt { font-size: 0.72rem; letter-spacing: 0; text-transform: none; }
  main .score dd { font-size: 1.05rem; }
}

/* Narrow and very short: the forecast and the controls shrink. */
@media (width <= 48.75em) and (height <= 600px) {
  main .forecast { min-height: 3.5em; font-size: 0.8rem; }
  main .console { gap: 4px 10px; }
  main .console button { min-height: 35px; max-height: 2.1875rem; }
  main .tools button { gap: 0; }
}

/* Upright phone, very short: the header shrinks too. */
@media (width < 30em) and (height <= 600px) {
  main header button { min-height: 34px; max-height: 2.125rem; }
  main #mornings { height: 2.125rem; line-height: 1; }
  main .tip { font-size: 0.75rem; }
}

/* Low: the tip goes. */
@media (height <= 480px) {
  main header { padding-block: 2px; }
  main header button { min-height: 36px; max-height: 2.25rem; }
  main .tip { display: none; }
  main #stage .zoomable-buttons { bottom: -2.125rem; }
}

/* Low, on an upright phone: with no tip, the header has just one line. */
@media (width < 30em) and (height <= 480px) {
  main header { flex-wrap: nowrap; gap: 6px; padding-inline: 6px; }
  main header .row { flex: none; gap: 2px; }
  main header .row button { width: 1.875rem; min-width: 0; }
  main #mornings { min-width: 0; padding: 0 4px; gap: 0.125rem; font-size: 0.8rem; }
}

/* Low, on a small phone on its side: the controls are in a column, beside the picture.
   That column is at least 176px, for fingers, and at least 11rem, for its words. So the window
   has two least widths too: 480px matters with small text, and 30em with large. */
@media (width >= 480px) and (30em <= width <= 48.75em) and (height <= 480px) {
  body main { display: grid; grid-template: min-content 1fr min-content min-content / minmax(0, 1fr) max(176px, 11rem); }
  main header { grid-column: 1 / -1; }
  main .console { grid-area: 2 / 2 / 5; min-height: min-content; align-content: end; padding-inline: 8px; }
  main .console button { min-height: min(14dvh, 44px); max-height: clamp(2.1875rem, 14dvh, 2.75rem); }
  main .strengths .choices { display: grid; grid-template-columns: repeat(4, 1fr); }
  main .tools { width: 100%; }
  main .tools button { flex: 1; }
  main .pencil { flex-direction: column; gap: 0; font-size: 0.78rem; }
  main .launch { font-size: 1.05rem; }
  main .timetable { grid-area: 4 / 1; margin-top: 0; padding-right: 0; }
}

/* Low, on a large phone on its side: the controls stay in one row, under the picture. */
@media (width > 48.75em) and (height <= 480px) {
  main .forecast { min-height: 2.25rem; padding-block: 0; align-content: center; line-height: 1.2; }
  main .junction button { padding: 0 8px; }
  main .strengths { flex: 1; }
  main .pencil { gap: 0; margin-bottom: 0; }
  main .launch { width: 6.25rem; padding: 0; font-size: 1rem; }
}

/* ---- Large text. ---- */

/* Large text on a phone, since nothing else leaves this little room: the header wraps, and the
   forecast goes under the zoom buttons. */
@media (width < 20em) {
  main header { flex-wrap: wrap; }
  main #mornings { min-width: 7.25rem; font-size: 0.8rem; }
  main header .row { order: 2; gap: 2px; }
  main header .row button { width: 1.875rem; min-width: 0; }
  main .score { order: 3; margin-left: 0; }
  main .tip { order: 4; flex-basis: 100%; }
  main .forecast { min-height: calc(2.75rem + 4.8em); padding: 2.75rem 12px 0; }
  main .pencil { font-size: 0.85rem; }
  main .launch { font-size: 1.05rem; }
  main dialog { padding-inline: 12px; }
}
