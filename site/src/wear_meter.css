.wear-meter { display: grid; gap: .25rem; --fill: var(--chart-1) }
.tired { --fill: var(--warning-mark) }
.over { --fill: var(--destructive) }

p { display: flex; justify-content: space-between; align-items: baseline; gap: 1rem; margin: 0 }
.number { color: var(--muted-foreground); font-size: .85rem; white-space: nowrap }
.over .number { color: var(--destructive); font-weight: 600 }

/* The gaps make the bar a strip of frames. */
.track { height: .5rem; background: var(--accent); mask: repeating-linear-gradient(90deg, #000 0 8px, #0000 8px 10px) }
.fill { height: 100%; background: var(--fill); print-color-adjust: exact }
