.bar { display: flex; gap: 2px; height: 2.5rem; overflow: hidden; border-radius: var(--radius); print-color-adjust: exact }
.bar div { flex-basis: 0; display: flex; align-items: center; container-type: inline-size; color: var(--background) }
.bar span { overflow: hidden; padding-inline: .625rem; font-size: .85rem; font-weight: 600; white-space: nowrap; text-overflow: ellipsis }
.bar .preparation { background-image: repeating-linear-gradient(135deg, #0000 0 6px, #0002 6px 12px) }
.bar .contingency { background: var(--selected); color: var(--foreground); outline: 2px dashed var(--primary); outline-offset: -2px }
.bar .left { background: var(--accent); color: var(--foreground) }
@container (max-width: 4.5rem) {
  .bar span { display: none }
}

.ranking li { flex-wrap: nowrap; padding-block: .75rem }
.ranking li > div { flex: 1; min-width: 0 }
.ranking strong { font-weight: 600; margin-inline-end: .25rem }
.position { flex: none; width: 1.5rem; font: 700 1.25rem var(--font-heading); text-align: center }
.points { font-size: .875rem; white-space: nowrap }
.outcome { display: grid; flex: none; gap: .2rem; justify-items: end }
.price { font-weight: 600 }

.skipped, .skipped .price { color: var(--muted-foreground); font-weight: 400 }
.skipped :global(.tile) { filter: grayscale(1); opacity: .6 }

@media (max-width: 40rem) {
  .ranking :global(.tile) { display: none }
}
