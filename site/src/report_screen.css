.report { display: grid; gap: 1.5rem 2.5rem; max-width: none; align-items: start }
.pickers { display: grid; grid-template-columns: repeat(auto-fit, minmax(14rem, 1fr)); gap: 1rem; align-items: start }
.pickers > div { display: grid; gap: 0.5rem; min-width: 0 }
.match { padding-block: 0.3rem }
.match small, .choice small { display: block; color: var(--muted-foreground) }

fieldset { display: grid; grid-template-columns: repeat(auto-fit, minmax(11.5rem, 1fr)); gap: 0.5rem }
.choice { align-items: start; padding: 0.75rem; border: 1px solid var(--border); border-radius: var(--radius); background: var(--card); cursor: pointer }
.choice:has(:checked) { border-color: var(--primary-text); outline: 1px solid var(--primary-text) }

@media (min-width: 56rem) {
  .report { grid-template-columns: 3fr 2fr; grid-template-rows: auto 1fr }
  .known { grid-column: 2; grid-row: 1 / 3 }
}
