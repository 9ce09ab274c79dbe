.drawing {
  display: block;
  width: 100%;
  height: auto;
  border: 1px solid var(--border);
  border-radius: var(--radius);
  background: light-dark(#eef6fb, #12202b);
}
.soil { fill: light-dark(#efe6d8, #2b2620) }
.road { fill: light-dark(#56616b, #59636d) }
.sidewalk { fill: light-dark(#c3c9ce, #7d868e) }
.lawn, .tree circle { fill: light-dark(#9cc48a, #44683f) }
.tree path { stroke: #8a6d4e; stroke-width: 7 }
.house { fill: light-dark(#fff, #2c3944); stroke: light-dark(#56616b, #8793a0); stroke-width: 2 }
.cellar { fill: light-dark(#f8f4ec, #22292f) }
.roof { fill: light-dark(#56616b, #59636d) }
.opening { fill: light-dark(#d7e9f5, #12202b) }
.boundary { stroke: var(--muted-foreground); stroke-dasharray: 4 5 }
.caption { fill: var(--muted-foreground); font-size: 15px }
.main { fill: light-dark(#bfe0f4, #1d4d6b); stroke: light-dark(#56616b, #8793a0); stroke-width: 7 }
.valve, .meter { fill: light-dark(#56616b, #8793a0); stroke: light-dark(#56616b, #8793a0); stroke-width: 4; stroke-linejoin: round }

.length rect { fill: var(--tone) }
.length.is-unknown rect { fill: none; stroke: var(--tone); stroke-width: 2.5; stroke-dasharray: 8 6 }
.length text { fill: color-mix(in oklab, var(--tone) 60%, var(--foreground)); font-size: 19px; font-weight: 600 }

@media (width < 40rem) {
  .length text { font-size: 34px; translate: 0 8px }
  .caption { font-size: 28px }
}
