.chart { min-width: 0; margin: 0; font-size: 0.8125rem; font-variant-numeric: tabular-nums; }
.scroller { overflow-x: auto; padding-block: 1.5rem 1.75rem; }

.plot {
  position: relative;
  display: flex;
  min-width: min-content;
  height: var(--chart-height, 10rem);
  border-bottom: 1px solid var(--border);
}

.place { position: relative; display: flex; flex: 1; align-items: end; justify-content: center; min-width: 1.75rem; }
.bar { width: min(72%, 4rem); border-radius: 5px 5px 0 0; }
.value, .tick { position: absolute; left: 50%; translate: -50%; }
.tick { top: calc(100% + 0.25rem); color: var(--muted-foreground); }

/* A number that doesn't fit between its bar and the target's line goes just above that line. Any
   shortfall of room is multiplied up, so that the number is lifted either all the way or not at all. */
.value {
  --room: calc(var(--target) - var(--bar));
  --shortfall: calc(1lh + 4px - var(--room));
  bottom: calc(var(--bar) + 2px + max(0px, min(var(--room) + 2px, var(--shortfall) * 10000)));
  line-height: 1.1;
}

.cross { font-size: 1.25rem; font-weight: 700; line-height: 0.9; }

.target, .dashes { border-top: 2px dashed var(--recent); }
.target { position: absolute; inset-inline: 0; }

figcaption { display: flex; flex-wrap: wrap; gap: 0.125rem 1rem; color: var(--muted-foreground); }
figcaption span { display: flex; align-items: center; gap: 0.375rem; }
.axes { margin-inline-end: auto; }
i { width: 0.75rem; height: 0.75rem; border-radius: 3px; }
.dashes { width: 1.125rem; height: 0; border-radius: 0; }

.bar, i { background: var(--part-color); }

.part-excluded {
  background: repeating-linear-gradient(135deg, var(--part-color) 0 1px, transparent 1px 5px);
  box-shadow: inset 0 0 0 1px var(--part-color);
}
