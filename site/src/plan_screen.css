/* Two columns leave room on a phone for the largest amount. */
@media (max-width: 40rem) {
  .stats { display: grid; grid-template-columns: repeat(2, minmax(0, 1fr)); gap: 1rem 1.5rem }
}

/* Six figures in a row leave that room only if they're smaller. */
@media (width > 40rem) {
  .stats:has(> :nth-child(6)) dd { font-size: 1.5rem }
}
