/* It comes after Launch for the keyboard, but is drawn above the controls. */
.timetable {
  display: grid;
  flex: none;
  grid-template: max(46px, 2.875rem) / 10.625rem minmax(0, 1fr) auto;
  align-items: center;
  gap: 0 10px;
  width: min(100%, 68.75rem);
  margin: 4px auto 6px;
  padding: 0 20px;
}

h2, p { margin: 0; color: var(--dim); font-size: 0.85rem; line-height: 1.15; }
h2 { font-size: 0.72rem; letter-spacing: 0.1em; text-transform: uppercase; }
.summary { color: var(--pencil); font-weight: 700; }

.entries {
  display: flex;
  align-self: stretch;
  gap: 4px;
  margin: 0;
  padding: 0;
  overflow: auto hidden;
  list-style: none;
  scroll-padding-inline: 24px;
  scrollbar-color: var(--dim) transparent;
  scrollbar-width: thin;
}

/* With this margin, bringing an entry into view never scrolls the page away from the picture. */
li { display: flex; flex: none; scroll-margin-block: 1000vh; }

.entry {
  display: grid;
  place-content: center;
  gap: 0;
  min-width: 5.5rem;
  height: auto;
  min-height: 0;
  padding: 0 3px;
  border: 2px solid transparent;
  border-radius: 9px;
  background: var(--panel);
  color: var(--cream);
  font-size: 0.85rem;
  line-height: 1.1;
  text-align: center;
  white-space: nowrap;
}

.entry strong { color: var(--branch); font-weight: 800; }
.entry small { color: inherit; font-size: 0.9em; font-weight: 500; }
.pencilled { border: 2px dashed var(--pencil); background: none; font-style: italic; }
.entry:hover { filter: brightness(1.2); }
.entry:focus-visible { outline: 2px solid #fff; outline-offset: -5px; }
.entry[aria-disabled="true"] { opacity: 1; }
.entry.blocks { border-color: var(--bad); background: var(--bad-panel); color: var(--bad); }
.entry.unreached { --branch: #9794ab; border-color: #5d5a75; color: #9794ab; }
.entry:is([aria-pressed="true"], [aria-current="step"]) { border-color: var(--gold); background: #54452c; box-shadow: inset 0 0 0 1px var(--gold); }

.remove {
  flex-direction: column;
  gap: 0;
  width: 3.625rem;
  height: 100%;
  min-height: 0;
  padding: 0;
  border: 0;
  border-radius: 9px;
  background: var(--panel);
  font-size: 0.75rem;
  font-weight: 800;
  line-height: 1.1;
}
