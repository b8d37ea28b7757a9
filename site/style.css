@import "stet/look";

@palette { color: #0f766e; gray: warm }

:root {
  --radius: 0.625rem;
  --font-size: 0.9375rem;
  --font-heading: "Iowan Old Style", "Palatino Linotype", Charter, Georgia, serif;

  /* Each of these colors means one thing, in every chart, strip and badge. */
  --looking: light-dark(#14907f, #4fd6bc);
  --baseline: light-dark(#3f6fc4, #7fa8f0);
  --recent: light-dark(#c27a0a, #f3b955);
  --novel: light-dark(#d1477a, #f283ab);
  --familiar: light-dark(#8b9694, #7d8987);
}

.part-baseline { --part-color: var(--baseline); }
.part-counted { --part-color: var(--looking); }
.part-compared { --part-color: var(--recent); }
.part-tested, .part-excluded { --part-color: var(--familiar); }
.novel { --part-color: var(--novel); }

.card-grid {
  display: grid;
  grid-template-columns: repeat(auto-fit, minmax(min(26rem, 100%), 1fr));
  gap: 1rem;
}

h2 { font-size: 1.25rem; }
kbd { border-radius: 4px; }
h1, h2 { font-family: var(--font-heading); }

/* A question can quote what was typed, which may be one long word. */
dialog :is(h2, p) { overflow-wrap: anywhere; }

/* A touch screen has no keys to hint at. */
@media (hover: none) {
  kbd.shortcut { display: none; }
}
