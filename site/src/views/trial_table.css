.looks { display: grid; gap: 2px; width: 10rem; }
.real { --part-color: var(--foreground); --strip-height: 3px; }
.new { color: color-mix(in srgb, var(--novel) 80%, var(--foreground)); }
