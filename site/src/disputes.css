.disputes { display: grid; grid-template-columns: repeat(auto-fill, minmax(14rem, 1fr)); gap: 1rem }
.dispute { display: grid; grid-row: span 2; grid-template-rows: subgrid; gap: .75rem; padding: 1rem }

dl { display: grid; grid-template-columns: fit-content(40%) 1fr; gap: .4rem 1rem; margin: 0; font-size: .875rem }
dt { overflow: hidden; white-space: nowrap; text-overflow: ellipsis }
dd { display: flex; align-items: center; margin: 0 }
.place { width: 2.6rem; text-align: end; font-weight: 600; white-space: nowrap }

.track { position: relative; flex: 1; height: 2px; background: var(--border); print-color-adjust: exact }
.mark { position: absolute; top: -5px; height: 12px; margin-inline: -6px; border-radius: 6px }
.unsure { opacity: .35 }
