/* The padding leaves room for the zoom buttons. */
.forecast { flex: none; margin: 0; padding: 2px 7.5rem 6px; font-weight: 700; text-align: center; }
.hint, .next { color: var(--gold); }
.next { white-space: nowrap; }
.serves { color: var(--good); }
.rolls-back, .refusal { color: var(--bad); }
.planning { color: var(--pencil); font-style: italic; }

.console {
  display: flex;
  flex-wrap: wrap;
  order: 1;
  align-items: end;
  justify-content: center;
  gap: 12px 24px;
  padding: 4px 20px 16px;
}

h2 {
  margin: 0 0 4px;
  color: var(--dim);
  font-size: 0.72rem;
  letter-spacing: 0.1em;
  text-transform: uppercase;
}

.choices { display: flex; align-items: end; gap: 4px; }

button {
  border: 0;
  border-radius: 9px;
  background: var(--panel);
  font-size: 1.05rem;
  font-weight: 800;
}

button:hover { filter: brightness(1.15); }

.tools button, .pencil { flex-direction: column; gap: 3px; width: 3.875rem; height: 3.75rem; font-size: 0.78rem; }

.strengths button { flex: 1; min-width: 2.375rem; padding: 0; color: var(--cream); }
.strengths .charged { background: #6d5a35; }
.strengths [aria-pressed="true"] { background: var(--gold); color: var(--night); }
.strengths .weak { flex-direction: column; gap: 1px; background: #4b2440; color: var(--bad); line-height: 1; }
.weak :global(svg) { width: 1em; height: 1em; }
.strengths .weak[aria-pressed="true"] { background: var(--bad); color: var(--night); }

.express { --branch: var(--express); }
.scenic { --branch: var(--scenic); }
.junction button { flex: 1; flex-direction: column; gap: 0; height: 3.75rem; color: var(--branch); }
.junction small { color: inherit; font-size: 0.75rem; font-weight: 500; white-space: nowrap; }
.junction [aria-pressed="true"] { background: var(--branch); color: var(--night); }

.dispatch { display: flex; flex: none; align-items: end; gap: 6px; }
.pencil { padding: 0; border: 2px dashed; color: var(--pencil); }

.launch {
  flex: none;
  width: 10rem;
  height: 3.5rem;
  margin-bottom: 4px;
  background: #d92b31;
  box-shadow: 0 4px 0 #851723;
  color: #fff;
  font-size: 1.3rem;
}

.launch:active { translate: 0 3px; box-shadow: 0 1px 0 #851723; }

@media (max-width: 68.75em) {
  h2 { letter-spacing: 0; white-space: nowrap; }
  .console { gap: 10px; padding: 0 12px 12px; }
  .strengths button { min-width: 1.625rem; }
  .tools button, .pencil { width: 3.25rem; }
  .junction button { padding: 0 10px; }
  .launch { width: 6.5rem; padding: 0; font-size: 1.1rem; }
}

@media (max-width: 48.75em) {
  .forecast { min-height: 3.9em; padding: 2px 7.75rem 0 12px; line-height: 1.2; text-align: start; }
  h2 { white-space: normal; }
  .strengths { order: -1; }
  .strengths button { min-width: 24px; }
  .strengths, .dispatch { width: 100%; }
  .tools, .tools button { flex: auto; }
  .junction { flex: 999 1 0; }
  .pencil { flex: 0 1 33%; flex-direction: row; width: auto; height: 3.25rem; font-size: 1rem; }
  .launch { flex: 1; width: auto; height: 3rem; font-size: 1.3rem; }
  .junction button { padding-inline: 2px; }
}

@media (max-width: 48.75em) and (max-height: 860px), (max-height: 480px) {
  h2 { display: none; }
  .forecast { font-size: 0.875rem; line-height: 1.15; }
  .console { gap: 6px 10px; padding-block: 2px 6px; }
  .console button { min-height: 42px; max-height: 2.625rem; line-height: 1.1; }
  .tools button { width: 3rem; padding: 0; }
  .pencil { margin-bottom: 2px; }
  .junction button { font-size: 0.95rem; }
}

@media (width < 22.5em) {
  .tools button { width: 3rem; }
  .junction button { font-size: 0.95rem; }
}

@media (max-width: 48.75em) and (max-height: 600px) {
  .forecast { min-height: 3.5em; font-size: 0.8rem; }
  .console { gap: 4px 10px; }
  .console button { min-height: 35px; max-height: 2.1875rem; }
  .tools button { gap: 0; }
}

/* A small phone on its side has the controls in a column, beside the picture and the forecast. */
@media (min-width: 480px) and (min-width: 30em) and (max-width: 48.75em) and (max-height: 480px) {
  .console { grid-area: 2 / 2 / 5; min-height: min-content; align-content: end; padding-inline: 8px; }
  .console button { min-height: min(14dvh, 44px); max-height: clamp(2.1875rem, 14dvh, 2.75rem); }
  .strengths .choices { display: grid; grid-template-columns: repeat(4, 1fr); }
  .tools { width: 100%; }
  .tools button { flex: 1; }
  .pencil { flex-direction: column; gap: 0; font-size: 0.78rem; }
  .launch { font-size: 1.05rem; }
}

@media (width > 48.75em) and (max-height: 480px) {
  .forecast { min-height: 2.25rem; padding-block: 0; align-content: center; line-height: 1.2; }
  .junction button { padding: 0 8px; }
  .strengths { flex: 1; }
  .pencil { gap: 0; margin-bottom: 0; }
  .launch { width: 6.25rem; padding: 0; font-size: 1rem; }
}

/* Only large text leaves this little room. The forecast then goes under the zoom buttons. */
@media (width < 20em) {
  .forecast { min-height: calc(2.75rem + 4.8em); padding: 2.75rem 12px 0; }
  .pencil { font-size: 0.85rem; }
  .launch { font-size: 1.05rem; }
}
