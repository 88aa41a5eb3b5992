figure { margin-inline: 0 }
.chart { display: flex }
.day { flex: 1; min-width: 0; text-align: center }
.day:hover { background: var(--muted) }
.day i { display: block; flex: none; margin-inline: 16% }
.day small { display: flex; justify-content: center; margin-top: .25rem; color: var(--muted-foreground); font-size: .7rem; white-space: nowrap }
.above { display: flex; flex-direction: column; justify-content: end; box-sizing: content-box; border-bottom: 1px solid var(--border) }
.sets { --fill: color-mix(in oklab, var(--primary) 38%, var(--background)) }
.gained { --fill: var(--success) }
.lost { --fill: var(--destructive) }
i { background: var(--fill) }
i.reversed { background: repeating-linear-gradient(135deg, var(--fill) 0 2px, transparent 2px 4px); box-shadow: inset 0 0 0 1px var(--fill) }
figcaption { display: flex; flex-wrap: wrap; gap: .25rem 1rem; margin-top: .5rem; color: var(--muted-foreground); font-size: .8rem }
figcaption i { display: inline-block; width: .6rem; height: .6rem; margin-inline-end: .35rem; border-radius: 2px }

@media (max-width: 40rem) {
  .day:not(:nth-child(5n), :first-child) small { visibility: hidden }
}
