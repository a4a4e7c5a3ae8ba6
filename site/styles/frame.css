:root, body { background: var(--paper) }

.app {
  display: grid;
  grid-template-columns: minmax(0, 1fr);
  gap: 12px 16px;
  max-width: 120rem;
  margin-inline: auto;
  padding: 14px 20px 16px;
}

.masthead { grid-column: 1 / -1; display: flex; flex-wrap: wrap; align-items: center; gap: 8px 16px }
.masthead hgroup { flex: 1 1 16rem; min-width: 0; overflow-wrap: anywhere }
.masthead h1 { margin: 0; font-size: 1.75rem; font-style: italic; font-weight: 500; line-height: 1.2 }
.masthead p { margin: 0; color: var(--muted-foreground) }

.app > main {
  align-self: start;
  border: 1px solid var(--rule);
  border-radius: 10px;
  background: var(--sheet);
}
