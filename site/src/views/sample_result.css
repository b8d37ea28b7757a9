.result { --gap: 1.25rem; padding: clamp(1rem, 3vw, 2rem); }
.finding { font-size: clamp(1.25rem, 3vw, 1.625rem); }
.list div { min-width: 0; overflow-wrap: anywhere; }

.figures { display: flex; flex-wrap: wrap; gap: 0.5rem 1.75rem; margin: 0.5rem 0 0; }
.figures dt { color: var(--muted-foreground); font-size: 0.875rem; }
.figures dd { margin: 0; font-size: 1.375rem; font-weight: 600; line-height: 1.2; }

.shares { margin: 0; color: var(--muted-foreground); font-size: 0.8125rem; }
.plot { position: relative; height: 14rem; margin: 0.75rem 0 1.25rem 2.75rem; border-block: 1px solid var(--border); }
.mark { position: absolute; right: calc(100% + 0.5rem); translate: 0 50%; }
.line { position: absolute; inset-inline: 0; translate: 0 50%; }
.half { border-top: 2px dashed var(--familiar); }
.mean { border-top: 2px solid var(--foreground); }
.dot { width: 0.625rem; height: 0.625rem; border-radius: 50%; background: var(--novel); box-shadow: 0 0 0 1px var(--card); }
.plot .dot { position: absolute; translate: -50% 50%; }

figcaption { display: flex; flex-wrap: wrap; gap: 0.125rem 1rem; }
figcaption span { display: flex; align-items: center; gap: 0.375rem; }
figcaption :is(.half, .mean) { width: 1.125rem; }
.axes { margin-inline-end: auto; }
