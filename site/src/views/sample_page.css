.about, .warning { overflow-wrap: anywhere; }
.closing p { max-width: none; }
.exclude, .put-back { margin-inline-start: 0.75rem; }
