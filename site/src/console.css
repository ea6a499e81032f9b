.console {
  display: flex;
  flex-wrap: wrap;
  order: 1;
  align-items: end;
  justify-content: center;
  gap: 12px 24px;
  padding: 4px 20px 16px;
}

h2 {
  margin: 0 0 4px;
  color: var(--dim);
  font-size: 0.72rem;
  letter-spacing: 0.1em;
  text-transform: uppercase;
}

.choices { display: flex; align-items: end; gap: 4px; }

button {
  border: 0;
  border-radius: 9px;
  background: var(--panel);
  font-size: 1.05rem;
  font-weight: 800;
}

button:hover { filter: brightness(1.15); }

.tools button, .pencil { flex-direction: column; gap: 3px; width: 3.875rem; height: 3.75rem; font-size: 0.78rem; }

.strengths button { flex: 1; min-width: 2.375rem; padding: 0; color: var(--cream); }
.strengths .charged { background: #6d5a35; }
.strengths [aria-pressed="true"] { background: var(--gold); color: var(--night); }
.strengths .weak { flex-direction: column; gap: 1px; background: var(--bad-panel); color: var(--bad); line-height: 1; }
.weak :global(svg) { width: 1em; height: 1em; }
.strengths .weak[aria-pressed="true"] { background: var(--bad); color: var(--night); }

.junction button { flex: 1; flex-direction: column; gap: 0; height: 3.75rem; color: var(--branch); }
.junction small { color: inherit; font-size: 0.75rem; font-weight: 500; white-space: nowrap; }
.junction [aria-pressed="true"] { background: var(--branch); color: var(--night); }

.dispatch { display: flex; flex: none; align-items: end; gap: 6px; }
.pencil { padding: 0; border: 2px dashed; color: var(--pencil); }

.launch {
  flex: none;
  width: 10rem;
  height: 3.5rem;
  margin-bottom: 4px;
  background: #d92b31;
  box-shadow: 0 4px 0 #851723;
  color: #fff;
  font-size: 1.3rem;
}

.launch:active { translate: 0 3px; box-shadow: 0 1px 0 #851723; }
