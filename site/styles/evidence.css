.sources, .contradiction > ul { margin: 0; padding: 0; list-style: none; outline: 0 }
.source { margin: 0; padding: 10px 16px 12px; border-top: 1px solid var(--rule) }
.source header, .contradiction header { display: flex; align-items: center; gap: 6px }
.source h3, .contradiction h3 { flex: 1; margin: 0; font: 600 .88rem/1.3 var(--font-sans); letter-spacing: 0 }
.source header > :not(h3), .contradiction button { flex: none }
.source.set-aside { background: color-mix(in srgb, var(--paper) 65%, transparent) }
.note { margin: 2px 0 0 28px; font: italic .92rem/1.35 var(--font-heading); white-space: pre-line }

.facts { margin: 4px 0 0 28px; padding: 0; color: var(--muted-foreground); font-size: .78rem; list-style: none }
.facts li { margin: 3px 0 0; padding-left: 8px; border-left: 2px solid var(--rule); line-height: 1.35 }

.citation { display: flex; align-items: baseline; gap: 8px }
.citation cite { font-style: normal }
.citation b {
  flex: none;
  min-width: 20px;
  border-radius: 10px;
  background: var(--foreground);
  color: var(--sheet);
  font: 700 .7rem/20px var(--font-sans);
  text-align: center;
}
.set-aside .citation b { background: none; color: inherit; outline: 1px dashed; outline-offset: -1px }
.disputed .citation b, .contradiction .citation b { background: var(--alarm) }

.contradiction { padding: 14px 16px; border-bottom: 2px solid var(--alarm); background: var(--era) }
.contradiction h2 { display: flex; align-items: center; gap: 8px; margin: 0; color: var(--alarm); font-size: 1.1rem }
.contradiction > p { margin: 4px 0 0; font-size: .82rem }
.contradiction > ul > li { margin-top: 10px }
.contradiction .facts { color: inherit }

.inspector { padding: 10px 16px 14px; border-bottom: 1px solid var(--rule); background: color-mix(in srgb, var(--hue) 7%, transparent) }
.inspector header { display: flex; align-items: center }
.inspector h2 { flex: 1; margin: 0; font-size: 1.15rem; line-height: 1.2 }
.inspector[data-track] > h3 { margin-top: 10px }
.limits { display: grid; grid-template-columns: 1fr 1fr; gap: 12px }
.limit { display: grid; align-content: start; justify-items: start; gap: 3px; font-size: .75rem; line-height: 1.25 }
.limit small { margin-top: 4px; color: var(--muted-foreground); font-size: inherit }
.limit :is(button, em) { font-family: var(--font-heading); font-size: 1.05rem }
