/* The padding leaves room for the zoom buttons. */
.forecast { flex: none; margin: 0; padding: 2px 7.5rem 6px; font-weight: 700; text-align: center; }
.hint, .next { color: var(--gold); }
.next { white-space: nowrap; }
.serves { color: var(--good); }
.rolls-back, .refusal { color: var(--bad); }
.planning { color: var(--pencil); font-style: italic; }
