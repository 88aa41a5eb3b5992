@import "stet/look";

@palette { color: #a8325e }

:root {
  --radius: 12px;
  --font-heading: "Hiragino Mincho ProN", "Yu Mincho", Georgia, "Liberation Serif", serif;
}

/* The frame */

.brand { font-family: var(--font-heading); font-size: 1.35rem }
.brand-nails { display: inline-flex; align-items: end; gap: .09em }
.brand-nails i { width: .28em; height: .55em; border-radius: 50% 50% 35% 35% / 60% 60% 20% 20%; background: var(--primary); opacity: .55 }
.brand-nails i:nth-child(even) { height: .75em; opacity: .8 }
.brand-nails i:nth-child(3) { height: .9em; opacity: 1 }
.shell.side > header { background: color-mix(in oklab, var(--primary) 6%, var(--background)) }
main > :is(form, .alert) { max-width: none }
main > section { border-top: 1px solid var(--border) }
main > .stats { margin-block-end: 1.75rem }
form { align-content: start }
dialog h2 { overflow-wrap: anywhere }
.person small { display: block; color: var(--muted-foreground); font-weight: normal }
.person { display: inline-flex; align-items: center; gap: .5rem }

/* Lists of sets and repairs */

.entries { margin: 0; padding: 0; list-style: none }
.entries > li {
  display: grid; grid-template-columns: auto minmax(0, 1fr) auto 16.5rem; align-items: center;
  gap: .5rem 1.25rem; padding-block: .85rem;
}
.entries > li + li { border-top: 1px solid var(--border) }
.entries small { display: block; color: var(--muted-foreground) }
.entries small.field-error { color: var(--destructive) }
.entries .about { overflow-wrap: anywhere }
.entries .figures { text-align: end; font-variant-numeric: tabular-nums }
.entries .controls { justify-content: end; --gap: .5rem }
.obstacle { max-width: 7.5rem }
.reason, .outside-guarantee { margin: .25rem 0 0; color: var(--destructive); font-size: .9em }
td .reason { white-space: pre-wrap; overflow-wrap: anywhere; font-weight: normal }
.corrections { margin-top: .35rem }
.corrections ins { color: var(--foreground); font-weight: 600; text-decoration: none }
.ticket {
  min-width: 3.75rem; max-width: 7rem; padding: .3rem .55rem; overflow-wrap: anywhere;
  border: 1px dashed color-mix(in oklab, var(--primary) 55%, transparent); border-radius: 6px;
  background: color-mix(in oklab, var(--primary) 8%, transparent); color: var(--primary-text);
  font-weight: 600; font-variant-numeric: tabular-nums; text-align: center; text-decoration: none;
}
.stepper { flex-wrap: nowrap; --gap: .35rem }
.set-fields { display: grid; grid-template-columns: 1fr 2fr 1fr 2fr; gap: .75rem }
.repair-fields { display: grid; grid-template-columns: 10.5rem minmax(0, 1fr); gap: .75rem }
.ticked { max-width: none; text-align: center }
.repair-editor { width: 40rem; max-width: calc(100vw - 2rem) }
.ticket-cards { display: grid; grid-template-columns: minmax(0, 1fr) 19rem; grid-template-rows: auto 1fr; align-items: start; gap: 1rem 1.25rem }
.hands-card { grid-area: 1 / 1 / span 2 }
.shares small { white-space: normal }

@media (max-width: 62rem) {
  .entries > li { grid-template-columns: auto minmax(0, 1fr) auto; column-gap: .75rem }
  .entries .controls { grid-column: 2 / -1; justify-content: start }
  .set-fields { grid-template-columns: 1fr 2fr }
  .ticket-cards { grid-template: none / minmax(0, 1fr) }
  .hands-card { grid-area: auto }
  main > header:has(hgroup + .stepper) { flex-wrap: nowrap }
}

/* Signing in */

.entrance {
  display: grid; place-items: center; min-height: 100dvh; padding: 1rem;
  background: radial-gradient(60rem 30rem at top, color-mix(in oklab, var(--primary) 16%, transparent), transparent);
}
.entrance > .stack { width: 100%; max-width: 24rem }
.entrance .brand { display: flex; align-items: center; justify-content: center; gap: .4em; font-size: 2.2rem; color: inherit; text-decoration: none }
.signed-out { visibility: hidden }
.sign-in-again { width: 26rem; border: 0; background: none; box-shadow: none }
.sign-in-again[open] { display: grid; gap: 1rem }
.sign-in-again > .row { order: -1 }
.sign-in-again::backdrop { background: var(--background) }
