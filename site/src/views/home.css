.welcome h1 { font-size: clamp(1.75rem, 3.2vw, 2.375rem); line-height: 1.15; }
.welcome em { color: var(--novel); }
.welcome p { max-width: 46rem; margin-top: 0.5rem; font-size: 1.0625rem; }

.card { --chart-height: 7.5rem; }

.babies { display: grid; grid-template-columns: repeat(3, 1fr); gap: 0.75rem; }
.babies button { display: flex; flex-direction: column; align-items: center; justify-content: start; gap: 0; padding: 0; text-align: center; }

.portrait {
  width: 100%;
  aspect-ratio: 8 / 7;
  margin-bottom: 0.5rem;
  overflow: hidden;
  border-radius: var(--radius);
  background: color-mix(in srgb, var(--looking) 18%, var(--card));
  transition: background 150ms;
}

.babies button:hover .portrait { background: color-mix(in srgb, var(--looking) 45%, var(--card)); }

form.card { display: flex; flex-direction: column; gap: 0.75rem; max-width: none; }
form.card > p { margin: 0; }
.starting { display: grid; grid-template-columns: 1fr auto; align-items: end; gap: 0.75rem; margin-top: auto; }
.starting small { grid-column: 1 / -1; }
