h1, .about, .membership { overflow-wrap: anywhere; }
.summary { --gap: 1.25rem; padding: clamp(1rem, 3vw, 2rem); }
.standing { max-width: none; }
.finding { font-size: clamp(1.25rem, 3vw, 1.625rem); }

.figures { display: flex; flex-wrap: wrap; gap: 1rem 2.5rem; margin: 0; }
.figures dt { color: var(--muted-foreground); font-size: 0.875rem; }
.figures dd { margin: 0; font-size: 1.5rem; font-weight: 600; line-height: 1.2; }
.with-picture { position: relative; padding-inline-start: 3.75rem; }

.thumbnail {
  position: absolute;
  inset-inline-start: 0;
  width: 3rem;
  overflow: hidden;
  border: 1px solid var(--border);
  border-radius: 6px;
}
