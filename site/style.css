@import "stet/look";

@palette { color: #a8325e; gray: warm }

:root {
  --radius: 12px;
  --font-heading: "Hiragino Mincho ProN", "Yu Mincho", Georgia, "Liberation Serif", serif;
}

/* The frame */

.brand { font-family: var(--font-heading); font-size: 1.35rem }
.brand-nails { display: inline-flex; align-items: end; gap: .09em }
.brand-nails i { width: .28em; height: .55em; border-radius: 50% 50% 35% 35% / 60% 60% 20% 20%; background: var(--primary); opacity: .55 }
.brand-nails i:nth-child(even) { height: .75em; opacity: .8 }
.brand-nails i:nth-child(3) { height: .9em; opacity: 1 }
.person { display: inline-flex; align-items: center; gap: .5rem }

/* Signing in */

.doorway {
  display: grid; place-items: center; min-height: 100dvh; padding: 1rem;
  background: radial-gradient(60rem 30rem at top, color-mix(in oklab, var(--primary) 16%, transparent), transparent);
}
.doorway > .stack { width: 100%; max-width: 24rem }
.doorway .brand { display: flex; align-items: center; justify-content: center; gap: .4em; font-size: 2.2rem; color: inherit; text-decoration: none }
.signed-out { visibility: hidden }
.sign-in-again { width: 26rem; border: 0; background: none; box-shadow: none }
.sign-in-again[open] { display: grid; gap: 1rem }
.sign-in-again > .row { order: -1 }
.sign-in-again::backdrop { background: var(--background) }
