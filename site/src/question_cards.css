.question { display: grid; grid-template-columns: 1fr auto 1fr; gap: .75rem; outline: none }
.or { place-self: center; font: italic 1.25rem var(--font-heading); color: var(--muted-foreground) }

.choice {
  display: flex;
  flex-direction: column;
  align-items: center;
  gap: .5rem;
  min-height: 23rem;
  padding: 1.75rem 1.25rem 1rem;
  border: 2px solid var(--border);
  border-radius: 1rem;
  background: var(--card);
  text-align: center;
  overflow-wrap: anywhere;
}
.choice :global(.tile) { font-size: 2rem; margin-bottom: .5rem }
.choice strong { font: 700 1.5rem/1.15 var(--font-heading) }
.note { flex: 1 }
.price { font-size: 1.25rem; font-weight: 600 }
.needs { min-height: 2lh }

@media (hover: hover) {
  .choice:hover { border-color: var(--primary); box-shadow: 0 6px 20px #0001 }
}

@media (prefers-reduced-motion: no-preference) {
  .choice { animation: deal .3s ease-out }
}
@keyframes deal { from { opacity: 0; translate: 0 .5rem } }

@media (max-width: 40rem) {
  .question { grid-template-columns: 1fr; gap: .25rem }
  .choice { display: grid; grid-template-columns: auto 1fr; gap: .2rem .875rem; align-items: start; min-height: 10.5rem; padding: 1rem; text-align: start }
  .choice :global(.tile) { grid-row: span 4; font-size: 1.25rem }
  .choice strong { font-size: 1.25rem }
  .note { font-size: .9rem }
  .needs { min-height: 0 }
}
