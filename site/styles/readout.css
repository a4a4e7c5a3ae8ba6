.readout {
  display: grid;
  grid-template-columns: 13.5rem repeat(3, minmax(0, 1fr));
  border-bottom: 1px solid var(--rule);
}

.transport { display: grid; align-content: center; justify-items: center; gap: 6px; padding: 10px 12px }
.transport input { width: 100%; padding-inline: 4px; font: 500 1.15rem var(--font-heading); text-align: center }

/* The height is fixed, so that the timeline doesn't move under a pointer that's dragging. */
.holders { height: 6.75rem; padding: 11px 14px 4px; overflow-y: auto; border-left: 1px solid var(--rule) }
.holders h3 { display: flex; align-items: center; gap: 8px; height: 20px }
.holders p { margin: 3px 0 0; font: italic 1.05rem/1.2 var(--font-heading); overflow-wrap: anywhere }
.holders p.certain { font-style: normal; font-weight: 600 }
.holders p.unknown { color: var(--muted-foreground); font: .82rem/1.4 var(--font-sans) }

.holders p.long { font-size: .88rem }

.withheld { grid-column: 2 / -1; display: flex; flex-wrap: wrap; align-items: center; gap: 8px 16px; min-height: 6.75rem; padding: 10px 16px; background: var(--era) }
.withheld p { flex: 1 1 16rem; margin: 0 }
.withheld b { display: block; color: var(--alarm); font: 600 1.2rem var(--font-heading) }

.standing {
  padding: 1px 8px;
  border: 1px dashed var(--hue);
  border-radius: 10px;
  font-weight: 500;
  letter-spacing: 0;
  text-transform: none;
}
.standing.certain { border-style: solid; background: var(--hue); color: var(--sheet) }

@media (max-width: 44rem) {
  .readout { grid-template-columns: minmax(0, 1fr) }
  .withheld { grid-column: 1 }
  .transport { grid-template-columns: 1fr auto; align-items: center }
  .holders { height: 5.1rem; padding-top: 7px; border-top: 1px solid var(--rule); border-left: 0 }
}

/* A long timeline scrolls under its readout, its ruler and its key. */
@media screen and (width > 44rem) and (height > 36rem) {
  .readout, .ruler, .timeline > footer { position: sticky; z-index: 2; background: var(--sheet) }
  .readout { top: 0 }
  .ruler { top: calc(6.75rem + 1px); box-shadow: 0 1px var(--rule) }
  .timeline > footer { bottom: 0 }
  .track button { scroll-margin-block: 9rem 5rem }
}
