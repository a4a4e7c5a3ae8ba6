:root, body { background: var(--paper) }

.app {
  display: grid;
  grid-template-columns: minmax(0, 1fr) clamp(22rem, 29vw, 32rem);
  gap: 12px 16px;
  max-width: 120rem;
  margin-inline: auto;
  padding: 14px 20px 16px;
}

.masthead { grid-column: 1 / -1; display: flex; flex-wrap: wrap; align-items: center; gap: 8px 16px }
.masthead hgroup { flex: 1 1 16rem; min-width: 0; overflow-wrap: anywhere }
.masthead h1 { margin: 0; font-size: 1.75rem; font-style: italic; font-weight: 500; line-height: 1.2 }
.masthead .tools { --gap: 4px }
.masthead .alert { flex-basis: 100%; display: flex; flex-wrap: wrap; align-items: center; gap: 8px }
.masthead .alert p { flex: 1 1 20rem; margin: 0 }
.masthead hgroup p { margin: 0; color: var(--muted-foreground) }

.app > main, .app > aside {
  align-self: start;
  overflow: clip;
  border: 1px solid var(--rule);
  border-radius: 10px;
  background: var(--sheet);
}

.app > aside { display: flex; flex-direction: column; overflow-wrap: anywhere }
aside > header { display: flex; align-items: center; gap: 8px; padding: 4px 12px 0 16px; border-bottom: 1px solid var(--rule) }
aside [role="tablist"] { flex: 1; margin: 0; border: 0; box-shadow: none }
aside [role="tabpanel"] { position: relative; margin: 0; padding: 0; overflow-y: auto; outline-offset: -2px }
.hint { margin: 0; padding: 10px 16px; color: var(--muted-foreground); font-size: .82rem }

.app-name { color: var(--muted-foreground); font-size: .68rem; font-weight: 700; letter-spacing: .12em; text-transform: uppercase }
dialog.help { width: 36rem }
.help li + li { margin-top: 8px }

/* The two halves scroll by themselves, so that the timeline and Undo stay in sight as sources are switched. */
@media screen and (width > 68rem) {
  .app { grid-template-rows: auto minmax(0, 1fr); height: 100dvh }
  .app > main, .app > aside { position: relative; max-height: 100% }
  .app > main { overflow: hidden auto }
}

@media print, (width <= 68rem) {
  .app { grid-template-columns: minmax(0, 1fr); padding-inline: 10px }
}
