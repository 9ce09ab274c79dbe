@import "stet/look";

/* The build works out the page's colors from this one, which is the blue that marks a water line. */
@palette { color: #0b6aa2; gray: cool }

.logo { width: 2rem; height: 1.25rem; fill: var(--primary) }
.logo path { fill: none; stroke: var(--foreground); stroke-width: 2.5; stroke-linecap: round }

.sign-in { width: 100%; max-width: 24rem; margin-inline: auto }
.signed-out { visibility: hidden }
.sign-in-again { width: 26rem; border: 0; background: none; box-shadow: none }
.sign-in-again[open] { display: grid; gap: 1rem }
.sign-in-again > .row { order: -1 }
.sign-in-again::backdrop { background: var(--background) }
fieldset[name=code], .optional-field { display: contents }
