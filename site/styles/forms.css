dialog.editor { width: 46rem; max-width: calc(100vw - 20px) }
dialog.editor:has(.fact-rows) { width: 56rem }
.editor form { max-width: none }
.editor h2 { margin: 0; font-size: 1.35rem }
.editor h3 { margin: 0; padding-top: 14px; border-top: 1px solid var(--rule); font: 600 .9rem var(--font-sans) }
.editor textarea { min-height: 3.5rem }
.editor :is(input:not([type="checkbox"]), select) { width: 100%; min-width: 0; text-overflow: ellipsis }
.editor .mistake { margin: 0; color: var(--alarm); font-size: .85rem }

.side-by-side { display: grid; grid-template-columns: repeat(auto-fit, minmax(9rem, 1fr)); align-items: start; gap: 4px 12px }
.side-by-side label { display: flex; flex-direction: column; align-items: stretch; gap: 6px }

.date-field { display: grid; gap: 2px }
.date-field small { min-height: 1lh; color: var(--muted-foreground); font-size: .72rem; font-weight: 400 }

.fact-rows { display: grid; gap: 4px; margin: 0; padding: 0; outline: 0 }
.fact-row {
  display: grid;
  grid-template-columns: minmax(0, 4fr) minmax(0, 3fr) minmax(0, 4fr) auto;
  align-items: start;
  gap: 0 8px;
  min-height: 3.3rem;
  margin: 0;
}
.fact-row .mistake { grid-column: 1 / -1; margin-bottom: 8px }
.fixed-words { padding: 6px 10px }
.add-fact { justify-self: start; align-self: start }

@media (max-width: 44rem) {
  .fact-row { grid-template-columns: minmax(0, 1fr) auto; gap: 6px; padding-bottom: 14px }
  .fact-row > * { grid-column: 1 }
  .fact-row > button { grid-area: 1 / 2 }
}
