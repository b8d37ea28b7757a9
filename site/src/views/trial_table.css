.looks { display: grid; gap: 2px; width: 10rem; }
.new { color: color-mix(in srgb, var(--novel) 80%, var(--foreground)); }
