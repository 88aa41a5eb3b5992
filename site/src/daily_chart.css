figure { margin-inline: 0 }
.chart { display: flex }
.day { flex: 1; min-width: 0; text-align: center }
.day:hover { background: var(--muted) }
.day i { display: block; flex: none; margin-inline: 16% }
.day small { display: flex; justify-content: center; margin-top: .25rem; color: var(--muted-foreground); font-size: .7rem; white-space: nowrap }
.above { display: flex; flex-direction: column; justify-content: end; box-sizing: content-box; border-bottom: 1px solid var(--border) }
.sets { background: color-mix(in oklab, var(--primary) 38%, var(--background)) }
.gained { background: var(--success) }
.lost { background: var(--destructive) }
figcaption { display: flex; gap: 1rem; margin-top: .5rem; color: var(--muted-foreground); font-size: .8rem }
figcaption i { display: inline-block; width: .6rem; height: .6rem; margin-inline-end: .35rem; border-radius: 2px }

@media (max-width: 40rem) {
  .day:not(:nth-child(5n), :first-child) small { visibility: hidden }
}
