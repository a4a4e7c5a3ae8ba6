.draft { padding: 12px 18px 18px }
.draft h2 {
  margin: 18px 0 6px;
  color: var(--muted-foreground);
  font: 700 .72rem var(--font-sans);
  letter-spacing: .09em;
  text-transform: uppercase;
}
.draft p { margin: 0 0 6px; font: 1rem/1.35 var(--font-heading) }
.draft small { color: var(--primary-text); font: .7rem var(--font-sans) }
.draft p:not([data-tone="plain"]) { padding: 5px 10px; border-left: 2px dashed var(--muted-foreground); font-style: italic }
.draft p[data-tone="nazi_era_gap"] { border-color: var(--alarm); background: var(--era) }

@media print {
  .timeline { print-color-adjust: exact }
  .app :is(.tools, .alert, .readout, .hint, .playhead, .invitation, button.icon), aside > header { display: none }
}
