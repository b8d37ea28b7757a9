.look-strip {
  display: block;
  width: 100%;
  height: var(--strip-height, 0.625rem);
  border-radius: 3px;
  background: color-mix(in srgb, var(--foreground) 6%, transparent);
}

.elapsed { fill: color-mix(in srgb, var(--foreground) 16%, transparent); }
.look { fill: var(--part-color, var(--looking)); }
