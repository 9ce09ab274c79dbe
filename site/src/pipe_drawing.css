.drawing {
  display: block;
  width: 100%;
  height: auto;
  border: 1px solid var(--border);
  border-radius: var(--radius);
  background: var(--sky);
}
.soil { fill: var(--soil) }
.road { fill: var(--slate) }
.sidewalk { fill: var(--concrete) }
.lawn, .tree circle { fill: var(--grass) }
.tree path { stroke: #8a6d4e; stroke-width: 7 }
.house { fill: var(--card); stroke: var(--steel); stroke-width: 2 }
.cellar { fill: var(--card) }
.roof { fill: var(--slate) }
.opening { fill: var(--sky) }
.boundary { stroke: var(--muted-foreground); stroke-dasharray: 4 5 }
.caption { fill: var(--muted-foreground); font-size: 15px }
.main { fill: var(--water); stroke: var(--steel); stroke-width: 7 }
.valve, .meter { fill: var(--steel); stroke: var(--steel); stroke-width: 4; stroke-linejoin: round }

.length rect { fill: var(--tone) }
.length.is-unknown rect { fill: none; stroke: var(--tone); stroke-width: 2.5; stroke-dasharray: 8 6 }
.length text { fill: color-mix(in oklab, var(--tone) 60%, var(--foreground)); font-size: 19px; font-weight: 600 }

@media (width < 40rem) {
  .length text { font-size: 34px; translate: 0 8px }
  .caption { font-size: 28px }
}
