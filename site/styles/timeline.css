.timeline { --names: 13.5rem }
.tracks { position: relative; user-select: none }
.line { display: grid; grid-template-columns: var(--names) minmax(0, 1fr); min-height: 25px }
.lane { position: relative; overflow: clip; cursor: col-resize; touch-action: pan-y; outline-offset: -2px }

.overlay { position: absolute; inset: 0 0 0 var(--names); overflow: clip; pointer-events: none }
.overlay > * { position: absolute; inset-block: 0 }
.era { background: var(--era) }
.gridline { border-left: 1px solid var(--rule); opacity: .7 }
.playhead { position: absolute; inset-block: 0; width: 0; outline: 1px solid var(--foreground) }
.ruler .playhead::before {
  content: "";
  position: absolute;
  left: -7px;
  width: 14px;
  height: 13px;
  background: var(--foreground);
  clip-path: polygon(0 0, 100% 0, 100% 45%, 50% 100%, 0 45%);
}

.ruler { min-height: 30px }
.tick { position: absolute; bottom: 3px; padding-left: 5px; color: var(--muted-foreground); font-size: .75rem }

.track { border-top: 1px solid var(--rule); padding-bottom: 5px }
.track .heading { min-height: 30px }
[data-track] > h3, .track h3 {
  margin: 0;
  color: var(--hue);
  font: 700 .72rem var(--font-sans);
  letter-spacing: .09em;
  text-transform: uppercase;
}

.name { display: flex; align-items: center; justify-content: space-between; gap: 6px; min-width: 0; padding: 0 8px 0 16px }
button.name { width: 100%; min-height: 0; border-radius: 0; color: inherit; outline-offset: -2px }
.clip:hover { background: color-mix(in srgb, var(--hue) 5%, transparent) }
.clip.selected { background: color-mix(in srgb, var(--hue) 11%, transparent); box-shadow: inset 3px 0 var(--hue) }
.bar { cursor: pointer }
.name > span { margin-inline-end: auto; overflow: hidden; font-size: .82rem; text-overflow: ellipsis; white-space: nowrap }
.name > small { flex: none; color: var(--muted-foreground); font-size: .68rem }
.name > .temporary { color: var(--hue); font-style: italic }

.bar > *, .gap { position: absolute; inset-block: 4px; transition: left .45s ease, width .45s ease }
.solid { min-width: 3px; background: var(--hue) }

.edge, .doubtful, .key-possible {
  background: repeating-linear-gradient(
    120deg,
    color-mix(in srgb, var(--hue) 55%, transparent) 0 1.5px,
    color-mix(in srgb, var(--hue) 20%, transparent) 1.5px 5px
  );
}

/* An absence is drawn over the rest of the bar, and wide enough to see however short it is. */
.doubtful { min-width: 3px; background-color: var(--sheet) }
.away { min-width: 3px }
.away, .key-away {
  background: repeating-linear-gradient(to right, var(--hue) 0 1px, transparent 1px 3px) center / 100% 1px no-repeat var(--sheet);
}

.bar:not(:has(.solid)) .edge { min-width: 3px }
.starting { clip-path: polygon(0 36%, 100% 0, 100% 100%, 0 64%) }
.ending { clip-path: polygon(0 0, 100% 36%, 100% 64%, 0 100%) }
.starting.open { mask-image: linear-gradient(to left, black, #0003) }
.ending.open { mask-image: linear-gradient(to right, black, #0003) }

.pin { position: absolute; top: 50%; width: 0; height: 1px }
.pin::before {
  content: "";
  position: absolute;
  width: 8px;
  height: 8px;
  border: 1.5px solid var(--hue);
  background: var(--sheet);
  translate: -50% -50%;
  rotate: 45deg;
}
.pin.disputed::before {
  content: attr(data-number);
  z-index: 1;
  width: 20px;
  height: 20px;
  border: 0;
  border-radius: 50%;
  background: var(--alarm);
  color: var(--sheet);
  font: 700 .7rem/20px var(--font-sans);
  text-align: center;
  rotate: none;
}
.clip.disputed { background: var(--era); color: var(--alarm) }

/* A gap is a dimension line, as on a drawing. */
.gap, .key-gap {
  border-inline: 1.5px solid var(--alarm);
  background: repeating-linear-gradient(to right, var(--alarm) 0 3px, transparent 3px 6px) center / 100% 1.5px no-repeat;
}
.gap { inset-block: 10px }

.laying { cursor: crosshair }
.invitation { position: absolute; right: 10px; color: var(--muted-foreground); font-size: .72rem; line-height: 30px; opacity: 0 }
.track:is(:hover, :not(:has(.clip))) .invitation { opacity: 1 }
.track:not(:has(.clip)) .heading { min-height: 64px }
.track:not(:has(.clip)) .invitation { inset: 17px 10px; border: 1px dashed; border-radius: 4px; text-align: center }
.sketch { position: absolute; inset-block: 5px; border: 1px solid var(--hue); background: color-mix(in srgb, var(--hue) 20%, var(--sheet)) }
.sketch::after { content: attr(data-years); position: absolute; left: 4px; font-size: .75rem; white-space: nowrap }

.zoom { align-items: center; padding: 4px 16px 4px 0; border-top: 1px solid var(--rule) }
.zoom .name > div { display: flex }

.legend {
  --hue: var(--muted-foreground);
  display: flex;
  flex-wrap: wrap;
  gap: 4px 16px;
  margin: 0;
  padding: 9px 16px;
  border-top: 1px solid var(--rule);
  color: var(--muted-foreground);
  font-size: .75rem;
}
.legend li { display: flex; align-items: center; gap: 6px; margin: 0 }
.legend i { width: 22px; height: 11px }
.legend .pin { position: relative; top: 0; left: 4px; width: 10px; height: 0 }
.key-certain { background: var(--hue) }
.key-era { background: var(--era); outline: 1px solid var(--rule) }

@media (prefers-reduced-motion: reduce) {
  .bar > *, .gap { transition: none }
}

/* All three tracks should fit on a laptop. */
@media screen and (width > 68rem) and (height < 53rem) {
  .line.clip { min-height: 18px }
  .track .heading { min-height: 26px }
  .name > span { line-height: 1.3 }
  .bar > * { inset-block: 3px }
}

@media (max-width: 44rem) {
  .timeline { --names: 8.5rem }
  .name { padding-inline: 10px 4px }
  .name > small:not(.temporary), .zoom .name > span, .tick:nth-child(even) { display: none }
}
