.booked li { flex-wrap: nowrap; padding-block: .75rem; break-inside: avoid }
.booked li > div { flex: 1; min-width: 0 }
.booked strong, .charge, .overrun { font-weight: 600 }
.standing { display: grid; flex: none; gap: .2rem; justify-items: end }

@media (max-width: 40rem) {
  .booked :global(.tile) { display: none }
}
