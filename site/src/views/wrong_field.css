.wrong-field { min-height: 2.75rem; touch-action: manipulation }

/* Each list's height cuts a row in two, which shows that there are more. */
.caption { margin: 0 0 .4rem }
.run { max-height: 9.3rem; margin: 0; padding: 0; overflow-y: auto; scroll-padding-block: 1.2rem; border: 1px solid var(--border); border-radius: var(--radius); list-style: none }
.run li, .asked { display: flex; flex-wrap: wrap; align-items: center; gap: .3rem .6rem; margin: 0 }
.run li { padding: .3rem .6rem; border-inline-start: 4px solid transparent }
.run li.moving { border-color: var(--primary); background: var(--meadow) }
b { min-width: 2ch; text-align: end; font-variant-numeric: tabular-nums }
.asked small { flex-basis: 100% }

.count { display: flex; align-items: center; justify-content: space-between }
.count select { width: 5.5rem; min-height: 2.75rem }

.others { display: flex; flex-wrap: wrap; gap: .3rem; width: 100%; max-height: 13.7rem; overflow-y: auto }
.others label { flex: 1 1 auto; align-content: center; min-width: 5.8rem; min-height: 2.75rem; margin: 0; padding-inline: .6rem; border: 1px solid var(--border); border-radius: var(--radius); overflow-wrap: anywhere }
.others label:has(:checked) { border-color: var(--primary); background: var(--meadow) }
