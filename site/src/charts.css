.bar { display: flex; height: .7rem; margin: 0; border-radius: 3px; overflow: hidden; background: var(--muted) }

.range { display: grid; grid-template-columns: 1fr auto; gap: .3rem }
.range dd { margin: 0 }
.range .number { font-weight: 600 }
.range .bar { grid-column: 1 / -1 }

.trend { display: flex; gap: .4rem; margin: 0; padding: 0; list-style: none; font-size: .75rem; font-variant-numeric: tabular-nums }
.trend li { display: grid; flex: 1; min-width: 0; max-width: 5rem; margin: 0; gap: .15rem; text-align: center }
.column { display: flex; flex-direction: column; justify-content: end; height: 13rem; margin-top: 1.25rem }
.column > * { flex: none }
.column .is-unknown { border-radius: 3px 3px 0 0 }
.worst { color: var(--muted-foreground) }
.best { color: var(--lead); font-weight: 600 }

/* A phone has room for half a year. */
@media (width < 40rem) {
  .trend li:nth-last-child(n + 7) { display: none }
}
