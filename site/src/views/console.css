.console {
  display: grid;
  grid-template: auto minmax(21rem, 1fr) auto / minmax(0, 1fr) minmax(0, 1fr);
  gap: 1rem;
  max-width: 80rem;
  min-height: min(100dvh, 58rem);
  margin-inline: auto;
  padding: 0.75rem 1.5rem 1.25rem;
  outline: none;
}

header, .progress { grid-column: 1 / -1; }
.progress { --chart-height: clamp(4rem, 15dvh, 9rem); }
h1 { font-size: 1.375rem; overflow-wrap: anywhere; }

.watching { display: flex; flex-direction: column; gap: 0.75rem; }

.camera {
  position: relative;
  flex: 1;
  min-height: 11rem;
  border-radius: var(--radius);
  background: radial-gradient(circle at 50% 45%, #55706c, #223331 75%);
}

.camera :global(svg) { position: absolute; }

.look-pad {
  display: flex;
  flex-wrap: wrap;
  align-items: center;
  justify-content: center;
  gap: 0.25rem 0.75rem;
  padding: 1rem;
  border: 1px solid var(--border);
  border-radius: var(--radius);
  background: var(--card);
  touch-action: none;
  user-select: none;
}

.look-pad kbd { color: inherit; }
.look-pad strong { min-width: 6em; font-size: 1.125rem; }
.look-pad :global(svg) { width: 1.75rem; height: 1.75rem; }
.look-pad[aria-pressed="true"] { background: var(--looking); color: #06251f; }

.look-pad:only-child { flex: 1; flex-direction: column; text-align: center; }
.look-pad:only-child strong { font-size: 2rem; }
.look-pad:only-child :global(svg) { width: 6rem; height: 6rem; }

@media (max-width: 50rem) {
  .stage { order: 1; width: 100%; }
  .console { grid-template: none / minmax(0, 1fr); align-content: start; gap: 0.75rem; padding: 0.5rem 0.75rem; }
}
